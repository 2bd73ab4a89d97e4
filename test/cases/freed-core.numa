ticks 4
task-move 1000
page-move 5000
node west cores 1 pages 0 distances 100 300
node east cores 1 pages 8 distances 300 100
region sales pages 4 on east
region index pages 2 on east
task forecast from 1 to 4 on west
  touch sales 400 scan
task backup from 1 to 2 on east
  touch index 1000 scan
