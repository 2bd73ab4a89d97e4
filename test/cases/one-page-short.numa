ticks 3
task-move 20000
node west cores 2 pages 11 distances 80 200
node east cores 2 pages 11 distances 200 80
region table pages 8 on west east
region left pages 4 on west
region right pages 4 on east
task a on west
  touch table 2000 scan
  touch left 2000 scan
task b on east
  touch table 2000 scan
  touch right 2000 scan
