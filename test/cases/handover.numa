ticks 5
node west cores 1 pages 4 distances 100 300
node east cores 0 pages 4 distances 300 100
region sales pages 2 on east
task loader from 1 to 2 on west
region staging pages 4 beside loader
  touch staging 400 scan
task forecast from 3 to 5 on west
region model pages 2 beside forecast
  touch model 200 scan
  touch sales 200 scan
