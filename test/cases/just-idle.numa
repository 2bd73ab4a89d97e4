ticks 7
task-move 20000
node west cores 2 pages 10 distances 80 200
node east cores 2 pages 10 distances 200 80
region table pages 4 on west
task a on west
  touch table 400 scan from 1 to 3
task b on west
  touch table 400 scan
