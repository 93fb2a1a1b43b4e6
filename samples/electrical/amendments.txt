@amendment Ord. 2022-05
@title Ground-fault protection
@effective 2022-06-01

@amend 210.8(A)
@after 125-volt
@add or 250-volt

@repeal 210.8(B)

@amendment Ord. 2024-11
@title Electric vehicles
@effective 2024-09-01

@renumber 210.8 to 210.9

@insert 210.53 Vehicle charging
A new garage shall have a 40-ampere branch circuit for charging a vehicle, in
addition to the circuit required by Section 210.52.
