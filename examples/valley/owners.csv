owner,negotiation_cost
Grid Company,0
County Roads,5000
Highfield Estate,90000
Riverside Farms,25000
Okafor,20000
Novak,20000
Baptiste,45000
Chen,40000
Dahl,60000
Eze,30000
Farouk,70000
Gill,50000
