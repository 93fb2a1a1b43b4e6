@note This goes with both editions of the plumbing sample.
@amendment Ord. 2025-02
@title Earthquake safety and frost depth
@effective 2025-03-01

@readopt Ord. 2021-03

@note The 2024 edition moved and reworded this section, so its change is written afresh.
@amend 305.6
@strike 18
@add 42
