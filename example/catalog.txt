# An invented catalog. README.md and the tests use it.

model ROTARY-50 50-bail rotary
  only serials 1000-
  has bail 50 BAIL
  has pump 1 VP-1 without vsd
  has pump 1 VP-2 with vsd

model HERRINGBONE-20 20-a-side herringbone
  has bail 20 BAIL
  has pump 1 VP-1

assembly BAIL Bail
  has cluster 1 CLUSTER
  has pulsator 1 PU-100 serials -1999
  has pulsator 1 PU-200 serials 2000-
  has meter 1 MM-1 with meters

assembly CLUSTER Cluster
  has cup 4 CUP
  has seal 1 OR-7

assembly CUP Teat cup
  has liner 1 LN-10

part VP-1 Vane vacuum pump
part VP-2 Variable-speed vacuum pump
part MM-1 Milk meter
part OR-7 O-ring

part LN-10 Rubber liner
  discontinued
  replaced-by LN-20

part LN-20 Long-life liner
  discontinued
  replaced-by LN-30

part LN-30 Square liner
  swaps-with LN-31

part LN-31 Round liner
  only serials 1200-

part PU-100 Mechanical pulsator
  only serials -1999
  has diaphragm 2 PD-10
  has spring 1 PS-10
  has seal 3 OR-7
  discontinued
  replaced-by PU-200

part PU-200 Electronic pulsator
  has coil 2 PC-20
  needs 1 AD-1 serials -1999
  needs 1 AD-2 serials -1999 without 24v-rail

part AD-1 Pulsator mounting adapter
  needs 2 CL-5

part AD-2 24 V power adapter
part CL-5 Pipe clamp

part PC-20 Solenoid coil

part PD-10 Rubber diaphragm
  discontinued
  replaced-by PD-20

part PS-10 Steel spring
  discontinued
  replaced-by PS-20

# One kit replaces both the old diaphragms and the old spring.
kit PK-20 Pulsator service kit
  contains 2 PD-20
  contains 1 PS-20
  contains 3 OR-7

part PD-20 Silicone diaphragm
  comes-in PK-20

part PS-20 Stainless spring
  comes-in PK-20
