@amendment Ord. 2021-03
@title Earthquake safety and testing
@effective 2021-03-15

@renumber 504.1 to 504.2
@renumber 504.2 to 504.3
@renumber 504.3 to 504.4

@insert 504.1 Seismic straps
A storage water heater shall be strapped to the wall within the upper and lower
thirds of its height. Straps shall not obstruct the valve required by Section
504.2.

@repeal 312.3

@repeal 1002.2
