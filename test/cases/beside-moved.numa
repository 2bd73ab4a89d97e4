ticks 4
page-move 500
task-move 100
node west cores 1 pages 2 distances 100 300
node east cores 1 pages 3 distances 300 100
region sales pages 2 on east
task audit from 1 to 2 on west
  touch sales 2 scan from 1 to 1
region findings pages 2 from 2 to 4 beside audit
  touch findings 2 scan
task summary from 3 to 4 on west pinned
  touch findings 3 scan
