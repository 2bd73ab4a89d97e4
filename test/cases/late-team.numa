ticks 5
page-move 500
task-move 1000
node west cores 2 pages 20 distances 80 200 150
node east cores 2 pages 20 distances 200 80 150
node north cores 1 pages 20 distances 150 140 80
region sales pages 4 on west east
task setup from 1 to 1 on west
task cleanup from 5 to 5 on east
task shoes from 2 to 5 on north
  touch sales 200 random
task feed from 2 to 5 on north pinned
task coats from 2 to 5 on west
  touch sales 200 random
