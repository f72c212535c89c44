lot full loin: 120
lot round: 40 x 35 kg
limit striploin: steaks: 19
