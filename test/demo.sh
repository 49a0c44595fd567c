#!/bin/sh
# Builds the demo, and checks what it prints.
set -e
mkdir -p tmp
stet build demo/main.stet -o tmp/demo
tmp/demo > tmp/demo.txt
diff - tmp/demo.txt <<'END'
At the platform: 39.6 dB, so qam256 at 7 bits a symbol
  car 3, cabin 7: 18.5 C, heater on
  car 5, cabin 2: call (attendant)
On the open line: 25.6 dB, so qam64 at 5 bits a symbol
  car 3, cabin 7: 18.5 C, heater on
  car 5, cabin 2: call (attendant)
Climbing the pass: 15.5 dB, so qam8 at 2 bits a symbol
  car 3, cabin 7: 18.5 C, heater on
  car 5, cabin 2: call (attendant)
Under icy overhead lines: 7.5 dB, too noisy for any grid

One link, all night
Leaving the platform: qam256 at 39.6 dB
  car 3, cabin 7: 18.5 C, heater on
  car 5, cabin 2: call (attendant)
A sample slips: qam256 at 39.6 dB
  car 3, cabin 7: 18.5 C, heater on
  something was lost
At the next refresh: qam256 at 39.6 dB
  car 3, cabin 7: 18.5 C, heater on
  car 5, cabin 2: call (attendant)
Climbing the pass: qam256 at 15.5 dB
  something was lost
  something was lost
Stepping down: qam8 at 15.5 dB
  car 3, cabin 7: 18.5 C, heater on
  car 5, cabin 2: call (attendant)

An emergency call, queued after three heating reports
  car 3, cabin 7: call (emergency)
  car 3, cabin 1: 18.5 C, heater on
  car 3, cabin 2: 18.5 C, heater on
  car 3, cabin 3: 18.5 C, heater on
END
