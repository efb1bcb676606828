zeros index ada98ad84cea6aa6
zeros repeats eb41d51f9b64abaf
zeros longest 000000000010c8e2
zeros search 685493dd759b61d3
noise index 0af6b74bc91c5c70
noise repeats 4b0f769531ead591
noise longest 0000000000000005
noise search 5abaaf597651626b
coin index a4a77741507e9220
coin repeats 73a6eac6027b1d9b
coin longest 0000000000000023
coin search 4de0fd6835f96808
fibonacci index 55043eff52c936f9
fibonacci repeats 05f4c734b4065503
fibonacci longest 000000000008f02e
fibonacci search f32f3afff49ff9d0
thue_morse index 2b83f192442adc1b
thue_morse repeats 88b028e07eb3793e
thue_morse longest 000000000004c8e3
thue_morse search bc1bd16830adeb0a
sparse index 725aa31509b871a1
sparse repeats 17ed6553afb2b167
sparse longest 0000000000000fe4
sparse search 9a812714aa74dee1
edited index dbbacf4fe10d5e61
edited repeats 57ca81330f1da311
edited longest 00000000000007da
edited search 22da8c93f460da6b
counter index 14327b2701f0b110
counter repeats 14f27d5ae247c840
counter longest 0000000000000027
counter search f3f8567363e6c0c7
copies index fc76a1df84cbe5be
copies repeats fd426a42f70b3f1e
copies longest 0000000000010005
copies search 3d00e1804035d311
stairs index 9c0304f8cf672115
stairs repeats 5afede2cd0de8eed
stairs longest 0000000000000c43
stairs search 76fc028307205c4e
stutter index fed7702a93786645
stutter repeats c00d75c1e95ca32b
stutter longest 0000000000000382
stutter search 92909a3d47e1d1f2
