# A night's forecasts in three waves of four jobs, on a server with four cores. Each job frees its core
# and its scratch memory for the next. The scheduler deals out cores without regard to the data.
ticks 60
page-move 2000
task-move 200000

node west cores 2 pages 3000 distances  80 200
node east cores 2 pages 3000 distances 200  80

region calendar pages 50 on west

# Each department's sales are loaded for its own wave.
region grocery-sales pages 1500 from 1 to 20 on west
task grocery-1 from 1 to 20 on west
region grocery-scratch-1 pages 200 beside grocery-1
  touch grocery-sales 20000 hot
  touch grocery-scratch-1 6000 scan
  touch calendar 500 random
task grocery-2 from 1 to 20 on east
region grocery-scratch-2 pages 200 beside grocery-2
  touch grocery-sales 20000 hot
  touch grocery-scratch-2 6000 scan
  touch calendar 500 random

region apparel-sales pages 1500 from 1 to 20 on east
task apparel-1 from 1 to 20 on west
region apparel-scratch-1 pages 200 beside apparel-1
  touch apparel-sales 20000 hot
  touch apparel-scratch-1 6000 scan
  touch calendar 500 random
task apparel-2 from 1 to 20 on east
region apparel-scratch-2 pages 200 beside apparel-2
  touch apparel-sales 20000 hot
  touch apparel-scratch-2 6000 scan
  touch calendar 500 random

# The second wave's jobs all ask for west, so two of them start on east.
region garden-sales pages 1500 from 21 to 40 on east
task garden-1 from 21 to 40 on west
region garden-scratch-1 pages 200 beside garden-1
  touch garden-sales 20000 hot
  touch garden-scratch-1 6000 scan
  touch calendar 500 random
task garden-2 from 21 to 40 on west
region garden-scratch-2 pages 200 beside garden-2
  touch garden-sales 20000 hot
  touch garden-scratch-2 6000 scan
  touch calendar 500 random

region toys-sales pages 1500 from 21 to 40 on west
task toys-1 from 21 to 40 on west
region toys-scratch-1 pages 200 beside toys-1
  touch toys-sales 20000 hot
  touch toys-scratch-1 6000 scan
  touch calendar 500 random
task toys-2 from 21 to 40 on west
region toys-scratch-2 pages 200 beside toys-2
  touch toys-sales 20000 hot
  touch toys-scratch-2 6000 scan
  touch calendar 500 random

# The last wave's sales don't both fit on east, so some pages go to west.
region books-sales pages 1500 from 41 to 60 on east
task books-1 from 41 to 60 on east
region books-scratch-1 pages 200 beside books-1
  touch books-sales 20000 hot
  touch books-scratch-1 6000 scan
  touch calendar 500 random
task books-2 from 41 to 60 on west
region books-scratch-2 pages 200 beside books-2
  touch books-sales 20000 hot
  touch books-scratch-2 6000 scan
  touch calendar 500 random

region pharmacy-sales pages 1500 from 41 to 60 on east
task pharmacy-1 from 41 to 60 on east
region pharmacy-scratch-1 pages 200 beside pharmacy-1
  touch pharmacy-sales 20000 hot
  touch pharmacy-scratch-1 6000 scan
  touch calendar 500 random
task pharmacy-2 from 41 to 60 on west
region pharmacy-scratch-2 pages 200 beside pharmacy-2
  touch pharmacy-sales 20000 hot
  touch pharmacy-scratch-2 6000 scan
  touch calendar 500 random
