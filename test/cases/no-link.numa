ticks 3
page-move 500
task-move 5000
node west cores 2 pages 50 distances 80 200
node east cores 2 pages 50 distances 200 80
region sales pages 4 on west
region own pages 3 on west
task a on west
  touch sales 1200 random
task c on east
  touch sales 5 random
  touch own 150 scan
