# MHz S RI R 50
428.000 0.152139 0.245127
435.000 0.277994 0.216387
442.000 0.397930 0.102332
