ticks 2
page-move 500
task-move 1000
node west cores 1 pages 20 distances 80 200
node east cores 1 pages 20 distances 200 80
task feed on west pinned east
