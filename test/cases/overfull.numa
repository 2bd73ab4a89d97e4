ticks 6
node west cores 1 pages 4 distances 100 300
node east cores 1 pages 4 distances 300 100
region sales pages 5 from 1 to 4 on west east
region returns pages 3 from 2 to 6 on east
region orders pages 9 from 6 to 6 on west
region stock pages 1 from 4 to 5 on west
