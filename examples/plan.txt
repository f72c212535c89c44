CUTTING INSTRUCTIONS      kg  per kg   value  margin

full loin             30.000          470.70
  method boneless                             64.04 over bone-in
    tenderloin         3.150   44.00  138.60
    striploin          7.800          203.22
      method steaks                           6.66 over keep whole
        strip steak    6.708   31.00  207.95
        trim 50CL      1.092    2.10    2.29
        labor                          -7.02
    sirloin           10.200   12.50  127.50
    trim 80CL          3.150    5.20   16.38
    waste bone         5.700
    labor                             -15.00

round                 36.500          247.27
  method seamed                               52.32 over all to trim
    topside           10.585    9.80  103.73
    silverside         9.855    8.40   82.78
    knuckle            5.840    8.90   51.98
    trim 80CL          4.380    5.20   22.78
    waste bone         5.840
    labor                             -14.00

PRODUCTS              46.338          712.54
  knuckle              5.840    8.90   51.98
  silverside           9.855    8.40   82.78
  sirloin             10.200   12.50  127.50
  strip steak          6.708   31.00  207.95
  tenderloin           3.150   44.00  138.60
  topside             10.585    9.80  103.73

TRIM POOLS             8.622           41.45
  trim 50CL            1.092    2.10    2.29
  trim 80CL            7.530    5.20   39.16

WASTE                 11.540
LABOR                                 -36.02
TOTAL                 66.500          717.97
