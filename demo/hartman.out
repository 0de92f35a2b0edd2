Tract Home Quarter, 160 acres
  First owner: Elias
  1926-03-02, line 11: Elias conveys by mineral deed
    1/4 of the whole to Prairie Oil
      Elias holds 1 - 1/4 = 3/4
      Prairie Oil holds 1/4
  1951-11-19, line 13: Elias conveys by will
    1/2 of their 3/4 = 3/8 to Martha
    1/2 of their 3/4 ÷ 3 = 1/8 each to Ada, Ben and Cora
      Elias holds 3/4 - 3/4 = 0
      Martha holds 3/8
      Ada holds 1/8
      Ben holds 1/8
      Cora holds 1/8
  1968-04-30, line 14: Martha conveys by will
    all of their 3/8 ÷ 2 = 3/16 each to Ada and Cora
      Martha holds 3/8 - 3/8 = 0
      Ada holds 1/8 + 3/16 = 5/16
      Cora holds 1/8 + 3/16 = 5/16
  1979-06-01, line 15: Ben conveys by mineral deed
    1/16 of the whole to Prairie Oil
      Ben holds 1/8 - 1/16 = 1/16
      Prairie Oil holds 1/4 + 1/16 = 5/16
  1994-02-11, line 16: Ada conveys by probate
    all of their 5/16 ÷ 3 = 5/48 each to Dale, Edith and Frank
      Ada holds 5/16 - 5/16 = 0
      Dale holds 5/48
      Edith holds 5/48
      Frank holds 5/48
  2019-09-23, line 17: Cora conveys by gift
    1/5 of their 5/16 = 1/16 to Edith
      Cora holds 5/16 - 1/16 = 1/4
      Edith holds 5/48 + 1/16 = 1/6
  Shares now, which total 1:
    Prairie Oil  5/16
    Ben          1/16
    Cora         1/4
    Dale         5/48
    Edith        1/6
    Frank        5/48

Tract Creek Eighty, 78 3/4 acres
  First owner: Elias
  1933-08-14, line 12: Elias conveys by mineral deed
    1/3 of their 1 = 1/3 to Farmers Bank
      Elias holds 1 - 1/3 = 2/3
      Farmers Bank holds 1/3
  1951-11-19, line 13: Elias conveys by will
    1/2 of their 2/3 = 1/3 to Martha
    1/2 of their 2/3 ÷ 3 = 1/9 each to Ada, Ben and Cora
      Elias holds 2/3 - 2/3 = 0
      Martha holds 1/3
      Ada holds 1/9
      Ben holds 1/9
      Cora holds 1/9
  1968-04-30, line 14: Martha conveys by will
    all of their 1/3 ÷ 2 = 1/6 each to Ada and Cora
      Martha holds 1/3 - 1/3 = 0
      Ada holds 1/9 + 1/6 = 5/18
      Cora holds 1/9 + 1/6 = 5/18
  1994-02-11, line 16: Ada conveys by probate
    all of their 5/18 ÷ 3 = 5/54 each to Dale, Edith and Frank
      Ada holds 5/18 - 5/18 = 0
      Dale holds 5/54
      Edith holds 5/54
      Frank holds 5/54
  2019-09-23, line 17: Cora conveys by gift
    1/5 of their 5/18 = 1/18 to Edith
      Cora holds 5/18 - 1/18 = 2/9
      Edith holds 5/54 + 1/18 = 4/27
  Shares now, which total 1:
    Farmers Bank  1/3
    Ben           1/9
    Cora          2/9
    Dale          5/54
    Edith         4/27
    Frank         5/54

Tract North Forty, 40 acres
  First owner: Martha
  1968-04-30, line 14: Martha conveys by will
    all of their 1 ÷ 2 = 1/2 each to Ada and Cora
      Martha holds 1 - 1 = 0
      Ada holds 1/2
      Cora holds 1/2
  1994-02-11, line 16: Ada conveys by probate
    all of their 1/2 ÷ 3 = 1/6 each to Dale, Edith and Frank
      Ada holds 1/2 - 1/2 = 0
      Dale holds 1/6
      Edith holds 1/6
      Frank holds 1/6
  Shares now, which total 1:
    Cora   1/2
    Dale   1/6
    Edith  1/6
    Frank  1/6

Well Hartman 1, 160 acres
  Prairie Oil: 5/128 = 0.03906250
    5/16 of Home Quarter × 160 of 160 acres × 1/8 royalty = 5/128
  Ben: 1/128 = 0.00781250
    1/16 of Home Quarter × 160 of 160 acres × 1/8 royalty = 1/128
  Cora: 1/32 = 0.03125000
    1/4 of Home Quarter × 160 of 160 acres × 1/8 royalty = 1/32
  Dale: 5/384 = 0.01302083 3333...
    5/48 of Home Quarter × 160 of 160 acres × 1/8 royalty = 5/384
  Edith: 1/48 = 0.02083333 3333...
    1/6 of Home Quarter × 160 of 160 acres × 1/8 royalty = 1/48
  Frank: 5/384 = 0.01302083 3333...
    5/48 of Home Quarter × 160 of 160 acres × 1/8 royalty = 5/384

Well Hartman 2, 80 acres
  Farmers Bank: 63/1024 = 0.06152343 7500
    1/3 of Creek Eighty × 78 3/4 of 80 acres × 3/16 royalty = 63/1024
  Ben: 21/1024 = 0.02050781 2500
    1/9 of Creek Eighty × 78 3/4 of 80 acres × 3/16 royalty = 21/1024
  Cora: 21/512 = 0.04101562 5000
    2/9 of Creek Eighty × 78 3/4 of 80 acres × 3/16 royalty = 21/512
  Dale: 35/2048 = 0.01708984 3750
    5/54 of Creek Eighty × 78 3/4 of 80 acres × 3/16 royalty = 35/2048
  Edith: 7/256 = 0.02734375
    4/27 of Creek Eighty × 78 3/4 of 80 acres × 3/16 royalty = 7/256
  Frank: 35/2048 = 0.01708984 3750
    5/54 of Creek Eighty × 78 3/4 of 80 acres × 3/16 royalty = 35/2048

Well Saline Unit, 640 acres
  Prairie Oil: 5/1024 = 0.00488281 2500
    5/16 of Home Quarter × 80 of 640 acres × 1/8 royalty = 5/1024
  Ben: 1/1024 = 0.00097656 2500
    1/16 of Home Quarter × 80 of 640 acres × 1/8 royalty = 1/1024
  Cora: 11/1280 = 0.00859375
    1/4 of Home Quarter × 80 of 640 acres × 1/8 royalty = 1/256
    1/2 of North Forty × 40 of 640 acres × 3/20 royalty = 3/640
  Dale: 49/15360 = 0.00319010 4166...
    5/48 of Home Quarter × 80 of 640 acres × 1/8 royalty = 5/3072
    1/6 of North Forty × 40 of 640 acres × 3/20 royalty = 1/640
  Edith: 1/240 = 0.00416666 6666...
    1/6 of Home Quarter × 80 of 640 acres × 1/8 royalty = 1/384
    1/6 of North Forty × 40 of 640 acres × 3/20 royalty = 1/640
  Frank: 49/15360 = 0.00319010 4166...
    5/48 of Home Quarter × 80 of 640 acres × 1/8 royalty = 5/3072
    1/6 of North Forty × 40 of 640 acres × 3/20 royalty = 1/640

Statements, checked against rounding half-up, half-even and down
  2018-12-31, line 19: Hartman 1 shows 0.01302083 for Edith
    Exact interest: 5/384 = 0.01302083 3333...
      5/48 of Home Quarter × 160 of 160 acres × 1/8 royalty = 5/384
    OK: rounding half-up, half-even or down gives these digits.
  2026-11-30, line 20: Hartman 2 shows 0.04101562 for Cora
    Exact interest: 21/512 = 0.04101562 5000
      2/9 of Creek Eighty × 78 3/4 of 80 acres × 3/16 royalty = 21/512
    OK: rounding half-even or down gives these digits.
  2026-11-30, line 21: Saline Unit shows 0.00416666 for Edith
    Exact interest: 1/240 = 0.00416666 6666...
      1/6 of Home Quarter × 80 of 640 acres × 1/8 royalty = 1/384
      1/6 of North Forty × 40 of 640 acres × 3/20 royalty = 1/640
    OK: rounding down gives these digits.
  2026-11-30, line 22: Hartman 1 shows 0.01302083 for Edith
    Exact interest: 1/48 = 0.02083333 3333...
      1/6 of Home Quarter × 160 of 160 acres × 1/8 royalty = 1/48
    FLAGGED: too low by 0.00781250 3333...
      Rounding half-up gives 0.02083333.
      Rounding half-even gives 0.02083333.
      Rounding down gives 0.02083333.
  Flagged: 1 of 4 statements
