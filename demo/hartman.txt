# The Hartman family's minerals in Russell County, Kansas. Everyone here is made up.

tract "Home Quarter": 160 acres, first owner Elias
tract "Creek Eighty": 78.75 acres, first owner Elias
tract "North Forty": 40 acres, first owner Martha

well "Hartman 1": 160 acres; all of "Home Quarter" at 1/8
well "Hartman 2": 80 acres; all of "Creek Eighty" at 3/16
well "Saline Unit": 640 acres; 80 acres of "Home Quarter" at 1/8; all of "North Forty" at 15%

1926-03-02 in "Home Quarter": Elias conveys 1/4 of whole to "Prairie Oil" by "mineral deed"
1933-08-14 in "Creek Eighty": Elias conveys 1/3 of share to "Farmers Bank" by "mineral deed"
1951-11-19 in "Home Quarter" and "Creek Eighty": Elias conveys 1/2 of share to Martha; 1/2 of share to Ada, Ben and Cora by will
1968-04-30 in "Home Quarter", "Creek Eighty" and "North Forty": Martha conveys all of share to Ada and Cora by will
1979-06-01 in "Home Quarter": Ben conveys 1/16 of whole to "Prairie Oil" by "mineral deed"
1994-02-11 in "Home Quarter", "Creek Eighty" and "North Forty": Ada conveys all of share to Dale, Edith and Frank by probate
2019-09-23 in "Home Quarter" and "Creek Eighty": Cora conveys 1/5 of share to Edith by gift

2018-12-31 statement from "Hartman 1": Edith 0.01302083
2026-11-30 statement from "Hartman 2": Cora 0.04101562
2026-11-30 statement from "Saline Unit": Edith 0.00416666
2026-11-30 statement from "Hartman 1": Edith 0.01302083  # Did they miss Cora's gift?
