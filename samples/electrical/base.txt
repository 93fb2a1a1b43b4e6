@note Millbrook and its rules are made up. Don't inspect anything by them.
@code Millbrook Electrical Code
@effective 2020-01-01

@section 100 Definitions
"Branch circuit" means the conductors between the last overcurrent device and
the outlets.

"GFCI" means a device that opens a circuit when current leaks to ground.

@section 210 Branch circuits

@section 210.8 Ground-fault protection

@section 210.8(A) Dwellings
A GFCI shall protect each 125-volt receptacle in these places:
  (1) Bathrooms
  (2) Garages
  (3) Outdoors, except as Section 210.8(B) allows

@section 210.8(B) Snow-melting equipment
A receptacle that serves only snow-melting equipment needs no GFCI.

@section 210.52 Garage receptacles
Each vehicle bay shall have a receptacle on a 20-ampere branch circuit, wired
with #12 copper or larger and protected as Section 210.8(A)(2) requires.
