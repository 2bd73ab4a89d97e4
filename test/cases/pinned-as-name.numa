ticks 2
page-move 500
task-move 1000
node pinned cores 1 pages 20 distances 80 200
node east cores 1 pages 20 distances 200 80
region sales pages 4 on east
task forecast on pinned
  touch sales 100 scan
