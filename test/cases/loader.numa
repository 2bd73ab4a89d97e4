ticks 10
task-move 10000
node west cores 3 pages 9000 distances 80 200
node east cores 3 pages 9000 distances 200 80
region grocery pages 3000 on west
region apparel pages 3000 on east
task loader on west
  touch grocery 3000 scan from 1 to 1
  touch apparel 3000 scan from 1 to 1
task grocer on west
  touch grocery 1000 scan from 8 to 10
task tailor on east
  touch apparel 1000 scan from 8 to 10
