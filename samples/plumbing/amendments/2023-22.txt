@amendment Ord. 2023-22
@title Water conservation
@effective 2023-10-01

@replace 604.1 Maximum flow rates
Fixtures shall use no more water than this:
  Lavatory       1.2 gallons per minute
  Shower head    1.8 gallons per minute
  Water closet   1.28 gallons per flush

Exception: fixtures in a hospital.

@amend 305.4
@strike 36
@add 42

@note This change quotes words that aren't in the section, to show how that's reported.
@amend 708.1
@strike 75 feet
@add 50 feet
