ticks 4
node west cores 2 pages 2000 distances 80 200
node east cores 2 pages 2000 distances 200 80
region sales pages 1000 on east
region stock pages 50 on east
task forecast on west
  touch sales 50000 random
task reorder on west
  touch stock 20000 scan
