ticks 3
page-move 500
task-move 1000
node west cores 1 pages 20 distances 80 200
node east cores 1 pages 20 distances 200 80
region orders pages 4 on east
task feed on west pinned
  touch orders 100 scan
