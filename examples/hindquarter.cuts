# Two large cuts from a beef hindquarter.

full loin: 30 kg
  method bone-in: labor 6.00
    short loin: 48%
      method t-bones: labor 0.40/kg
        t-bone steak: 82%
        trim 50CL: 12%
        waste sawdust: 6%
      method keep whole: labor 0
        short loin: 100%
    sirloin: 40%
    trim 80CL: 7%
    waste fat: 5%
  method boneless: labor 9.00 + 0.20/kg
    tenderloin: 10.5%
    striploin: 26%
      method steaks: labor 0.90/kg
        strip steak: 86%
        trim 50CL: 14%
      method keep whole: labor 0
        striploin: 100%
    sirloin: 34%
    trim 80CL: 10.5%
    waste bone: 19%

round: 36.5 kg
  method seamed: labor 14.00
    topside: 29%
    silverside: 27%
    knuckle: 16%
    trim 80CL: 12%
    waste bone: 16%
  method all to trim: labor 5.00
    trim 90CL: 83%
    waste bone: 17%
