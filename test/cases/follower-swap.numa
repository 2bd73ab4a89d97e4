ticks 3
page-move 500
task-move 5000
node west cores 2 pages 50 distances 80 200
node east cores 1 pages 50 distances 200 80
region sales pages 12 on west
region stock pages 2 on east
task a on west pinned
  touch sales 1200 random
task d on west
  touch stock 20 scan
task c on east
  touch sales 100 random
