ticks 3
page-move 500
task-move 1000
node west cores 2 pages 20 distances 80 200 200
node east cores 2 pages 20 distances 200 80 200
node north cores 1 pages 20 distances 200 200 80
region sales pages 4 on east
task feed on east pinned
task forecast on west
  touch sales 200 scan
task audit on north
  touch sales 200 scan
