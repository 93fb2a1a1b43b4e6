@amendment Ord. 2019-14
@title Frost depth
@effective 2019-07-01

@amend 305.4
@strike 12 inches below grade
@add 36 inches below finished grade

@amend 305.4.1
@strike 12
@add 24

@append 202
"Finished grade" means the level of the ground when all site work is complete.
