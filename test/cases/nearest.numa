ticks 3
node a cores 1 pages 2 distances 100 300 200 200
node b cores 1 pages 9 distances 150 100 300 300
node c cores 0 pages 2 distances 400 300 100 200
node d cores 1 pages 2 distances 400 300 200 100
region old pages 1 on a
task first on a
region sales pages 7 from 2 to 2 on a c
task second from 2 to 3 on a
  touch sales 700 scan
task third from 2 to 2 on a
  touch old 100 scan
