ticks 6
page-move 500
task-move 1000
node west cores 2 pages 20 distances 80 200
node east cores 2 pages 20 distances 200 80
region sales pages 4 on east
task feed on west pinned
  touch sales 200 scan
task forecast on east
  touch sales 200 scan
