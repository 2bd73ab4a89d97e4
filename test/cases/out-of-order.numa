ticks 8
page-move 500
task-move 1000
node west cores 2 pages 50 distances 80 200
node east cores 1 pages 50 distances 200 80
region sales pages 6 on west east
task third from 6 to 8 on east
  touch sales 30 random from 8 to 8
  touch sales 20 hot from 6 to 7
task first from 1 to 2 on east
  touch sales 40 random from 2 to 2
  touch sales 10 scan
  touch sales 30 hot from 1 to 1
task second from 2 to 4 on west
region scratch pages 3 beside second
  touch sales 25 random from 3 to 4
  touch scratch 15 scan
  touch sales 35 random from 2 to 3
task fourth from 6 to 8 on west
  touch sales 30 random
