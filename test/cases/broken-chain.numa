ticks 3
node west cores 3 pages 4 distances 100 300
node east cores 1 pages 4 distances 300 100
region left pages 2 on west
region right pages 2 on west
task one on west
  touch left 200 scan
task middle from 1 to 2 on west
  touch left 200 scan
  touch right 200 scan
task other on west
  touch right 200 scan
