ticks 10
task-move 20000
node west cores 2 pages 105 distances 80 200
node east cores 2 pages 105 distances 200 80
region table pages 4 on west east
region left pages 100 on west
region right pages 100 on east
task a on west
  touch table 2400 scan
  touch left 5600 scan
task b on east
  touch table 2400 scan
  touch right 5600 scan
