ticks 5
page-move 500
task-move 1000
node west cores 1 pages 20 distances 80 200
node east cores 1 pages 20 distances 200 80
region sales pages 4 on east
task forecast on west
  touch sales 100 scan from 2 to 5
task feed from 2 to 3 on east pinned
region buffer pages 2 beside feed
  touch buffer 4 scan
