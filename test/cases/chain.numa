ticks 2
task-move 20000
node west cores 3 pages 10 distances 80 200
node east cores 3 pages 10 distances 200 80
region one pages 4 on west
region two pages 4 on west
task a on west
  touch one 400 scan
task b on west
  touch one 400 scan
  touch two 400 scan
task c on west
  touch two 400 scan
