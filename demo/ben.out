Tract Home Quarter, 160 acres
  First owner: Elias
  1926-03-02, line 11: Elias conveys by mineral deed
    1/4 of the whole to Prairie Oil
      Elias holds 1 - 1/4 = 3/4
  1951-11-19, line 13: Elias conveys by will
    1/2 of their 3/4 = 3/8 to Martha
    1/2 of their 3/4 ÷ 3 = 1/8 each to Ada, Ben and Cora
      Elias holds 3/4 - 3/4 = 0
      Ben holds 1/8
  1979-06-01, line 15: Ben conveys by mineral deed
    1/16 of the whole to Prairie Oil
      Ben holds 1/8 - 1/16 = 1/16
  Ben's share now: 1/16

Tract Creek Eighty, 78 3/4 acres
  First owner: Elias
  1933-08-14, line 12: Elias conveys by mineral deed
    1/3 of their 1 = 1/3 to Farmers Bank
      Elias holds 1 - 1/3 = 2/3
  1951-11-19, line 13: Elias conveys by will
    1/2 of their 2/3 = 1/3 to Martha
    1/2 of their 2/3 ÷ 3 = 1/9 each to Ada, Ben and Cora
      Elias holds 2/3 - 2/3 = 0
      Ben holds 1/9
  Ben's share now: 1/9

Well Hartman 1, 160 acres
  Ben: 1/128 = 0.00781250
    1/16 of Home Quarter × 160 of 160 acres × 1/8 royalty = 1/128

Well Hartman 2, 80 acres
  Ben: 21/1024 = 0.02050781 2500
    1/9 of Creek Eighty × 78 3/4 of 80 acres × 3/16 royalty = 21/1024

Well Saline Unit, 640 acres
  Ben: 1/1024 = 0.00097656 2500
    1/16 of Home Quarter × 80 of 640 acres × 1/8 royalty = 1/1024
