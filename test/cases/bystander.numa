ticks 8
task-move 20000
node west cores 3 pages 100 distances 80 200
node east cores 3 pages 100 distances 200 80
region grocery pages 20 on west east
region apparel pages 20 on west east
region calendar pages 4 on west
task grocery-1 on west
  touch grocery 2000 random
  touch calendar 40 random
task grocery-2 on east
  touch grocery 2000 random
  touch calendar 40 random
task apparel-1 on west
  touch apparel 2000 random
  touch calendar 40 random
task apparel-2 on east
  touch apparel 2000 random
  touch calendar 40 random
task clock on west
  touch calendar 40 random
