ticks 4
task-move 10000
node west cores 1 pages 12 distances 100 300
node east cores 1 pages 24 distances 300 100
region staging pages 20 from 1 to 1 on east
region totals pages 2 on east
task forecast on west
  touch staging 200 scan
  touch totals 20 scan
