ticks 6
page-move 500
task-move 5000
node west cores 1 pages 50 distances 80 200
node east cores 1 pages 0 distances 200 80
region sales pages 20 on west
task forecast from 1 to 3 on east
  touch sales 100 scan
task feed from 3 to 6 on west pinned
  touch sales 100 scan
