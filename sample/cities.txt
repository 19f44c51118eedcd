9100 New York
8700 London
8500 Paris
7900 Tokyo
6400 Los Angeles
5800 San Francisco
5200 São Paulo
4900 New Delhi
4100 Singapore
3600 San Diego
3300 New Orleans
2900 Santiago
2400 Zürich
2100 San Antonio
1500 Newcastle
1300 Panama City
900 Newark
700 Parma
400 Londrina
