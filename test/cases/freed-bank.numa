ticks 23
page-move 500
task-move 1000
node west cores 2 pages 20 distances 80 200
node east cores 2 pages 20 distances 210 90
region staging pages 18 from 1 to 7 on west
region sales pages 12 on east
task loader from 1 to 7 on west
  touch staging 300 scan
task forecast on west pinned
  touch sales 200 hot
