# A retailer's inventory forecasts on a two-socket server. Two teams of three tasks each work through
# their own sales history. The scheduler has scattered both teams, and their data is spread evenly.
ticks 60
page-move 2000
task-move 200000

node west cores 5 pages 6000 distances  80 200
node east cores 4 pages 6000 distances 200  80

region grocery-sales pages 3000 on west east
region apparel-sales pages 3000 on west east
region calendar      pages   50 on west
region orders        pages 1000 on west
region dashboard     pages   40 on east

region grocery-model-1 pages 200 on west
region grocery-model-2 pages 200 on east
region grocery-model-3 pages 200 on west
task grocery-1 on west
  touch grocery-sales 20000 hot
  touch grocery-model-1 6000 scan
  touch calendar 500 random
task grocery-2 on east
  touch grocery-sales 20000 hot
  touch grocery-model-2 6000 scan
  touch calendar 500 random
task grocery-3 on west
  touch grocery-sales 20000 hot
  touch grocery-model-3 6000 scan
  touch calendar 500 random

region apparel-model-1 pages 200 on east
region apparel-model-2 pages 200 on west
region apparel-model-3 pages 200 on east
task apparel-1 on east
  touch apparel-sales 20000 random
  touch apparel-model-1 6000 scan
  touch calendar 500 random
task apparel-2 on west
  touch apparel-sales 20000 random
  touch apparel-model-2 6000 scan
  touch calendar 500 random
task apparel-3 on east
  touch apparel-sales 20000 random
  touch apparel-model-3 6000 scan
  touch calendar 500 random

# Two tasks work alone, each far from its data. One has a lot, and the other has little.
task reorder on east
  touch orders 15000 scan from 25 to 60
task monitor on west
  touch dashboard 4000 random
