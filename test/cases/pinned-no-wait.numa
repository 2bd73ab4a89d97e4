ticks 3
page-move 500
task-move 1000
node west cores 2 pages 20 distances 80 200
node east cores 2 pages 20 distances 200 80
region sales pages 4 on east
region orders pages 6 on east
task forecast on west
  touch sales 200 scan
task feed on west pinned
  touch orders 60 scan
