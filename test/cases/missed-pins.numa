ticks 6
page-move 500
task-move 5000
node west cores 1 pages 50 distances 80 200 300
node east cores 1 pages 0 distances 200 80 300
node north cores 2 pages 0 distances 300 300 80
region sales pages 20 on west
task forecast on east
  touch sales 100 scan
task feed from 4 to 5 on west pinned
  touch sales 10 scan
task backup from 2 to 3 on east pinned
task audit from 2 to 6 on north pinned
task extra from 6 to 6 on west
