@note Millbrook and its rules are made up. Don't inspect anything by them.
@code Millbrook Plumbing Code
@edition 2018
@effective 2018-01-01

@section 101 Administration

@section 101.1 Scope
This code applies to the installation, alteration and repair of plumbing
systems within the city. Work is judged by the rules in force on the date that
its permit was issued.

@section 101.2 Permits
A permit is required before work begins, except to clear a stoppage or to
repair a leak without replacing pipe. Work shall not be concealed until it has
passed the tests of Sections 312.1 and 312.2.

@section 202 Definitions
"Air gap" means the unobstructed vertical distance between a water outlet and
the flood level rim of the fixture that it supplies.

"Approved" means acceptable to the code official.

"Building sewer" means the piping that runs from 30 inches outside the building
wall to the public sewer.

"Cleanout" means an opening in a drain through which a stoppage can be cleared.

"Flood level rim" means the edge of a fixture from which water overflows.

"Trap" means a fitting that holds a liquid seal to keep sewer gas out of the
building.

"Water service" means the pipe from the water main to the building.

@section 305 Protection of pipes

@section 305.1 Corrosion
Metal pipe that passes through concrete or corrosive soil shall be sleeved or
wrapped with an approved material.

@section 305.4 Freezing
A water service shall be buried not less than 12 inches below grade. Water and
waste pipes shall not be installed in an outside wall, attic or crawl space
unless they are protected by insulation or heat.

@section 305.4.1 Sewer depth
A building sewer shall be buried not less than 12 inches below grade.

@section 305.5 Physical damage
Where pipe other than cast iron passes within 1-1/4 inches of the edge of a
stud or joist, it shall be protected by a steel shield plate. Holes shall
comply with Section 2308.5 of the Building Code.

@section 312 Tests

@section 312.1 Drainage and vent test
The drainage system shall be filled with water to a head of 10 feet, and shall
hold it for 15 minutes. The air test of Section 312.3 may be used instead.

@section 312.2 Water supply test
The water supply system shall hold its working pressure, and not less than 50
psi, for 15 minutes.

@section 312.3 Air test
The system shall hold air at 5 psi for 15 minutes with no air added.

@section 504 Water heaters

@section 504.1 Relief valve
Each storage water heater shall have an approved temperature and pressure
relief valve, set at not more than 210°F and 150 psi.

@section 504.2 Discharge pipe
The pipe from the valve required by Section 504.1 shall:
  1. Be no smaller than the valve's outlet.
  2. Have no valve or trap.
  3. End through an air gap not more than 6 inches above the floor, or above the pan required by Section 504.3.

@section 504.3 Drain pan
Where a leak would cause damage, a water heater shall stand in a galvanized
steel pan not less than 1-1/2 inches deep, with a drain of not less than 3/4
inch. A drain that ends outdoors shall comply with Section 305.4.

@section 604 Water distribution

@section 604.1 Flow rates
Fixtures shall use no more water than this:
  Lavatory       2.2 gallons per minute
  Shower head    2.5 gallons per minute
  Water closet   1.6 gallons per flush

@section 604.2 Pressure
Where the pressure in the water service exceeds 80 psi, an approved
pressure-reducing valve shall be installed.

@section 708 Cleanouts

@section 708.1 Spacing
A building sewer shall have cleanouts not more than 100 feet apart, and at each
change of direction greater than 45 degrees.

@section 1002 Traps

@section 1002.1 Fixture traps
Each fixture shall have its own trap, with a seal of not less than 2 inches.
Traps shall be protected from freezing as Section 305.4 requires. For drum
traps, see Section 1002.2.

@section 1002.2 Drum traps
A drum trap may serve a bathtub if its cleanout is accessible.
