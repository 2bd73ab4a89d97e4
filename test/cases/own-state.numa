ticks 3
task-move 1000
page-move 5000
node west cores 1 pages 6 distances 100 300
node east cores 1 pages 6 distances 300 100
region sales pages 4 on east
task forecast on west
  touch sales 400 scan
region scratch pages 3 from 2 to 3 beside forecast
  touch scratch 30 scan
task audit from 3 to 3 on east
region ledger pages 2 beside audit
  touch ledger 200 scan
