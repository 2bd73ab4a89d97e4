ticks 6
node west cores 1 pages 4 distances 100 300
node east cores 1 pages 4 distances 300 100
region sales pages 4 from 2 to 4 on west
task forecast from 3 to 6 on west
  touch sales 100 scan from 3 to 5
