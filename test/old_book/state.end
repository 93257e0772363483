
1656758988 18592 31 2 5105
