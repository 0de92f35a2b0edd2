owners: Elias, Ada, Ben, Cora and Dale
tract Home: 160 acres, first owner Elias
well One: 160 acres; all of Home at 1/8
1951-11-19 in Home: Elias conveys all of share to Ada, Ben and Cora by will
1981-05-04 in Home: Ben leases at 3/16 by "oil lease"
1994-02-11 in Home: Ben conveys all of share to Cora and Dale by will
2026-11-30 statement from One: Ada 0.04166667
2026-11-30 statement from One: Dale 0.02083333
