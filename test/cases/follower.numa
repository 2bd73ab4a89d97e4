ticks 200
node west cores 4 pages 5000 distances 80 200
node east cores 4 pages 5000 distances 200 80
region sales pages 1000 on west
task a on west
  touch sales 50000 random
task b on west
  touch sales 50000 random
task c on east
  touch sales 20000 random
