ticks 3
page-move 500
task-move 1000
node west cores 1 pages 20 distances 80 200
node east cores 2 pages 20 distances 200 80
region sales pages 4 on east
region orders pages 4 on west
region logs pages 4 on west
task forecast on west
  touch sales 100 scan
task feed on east pinned
  touch orders 200 scan
task audit on east
  touch logs 4 scan
