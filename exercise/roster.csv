name,department,role,site,gender,age,years of service
Boris Alder,Production,operator,Hillcrest,man,56,2
Dev Alder,Production,operator,Hillcrest,man,30,1
Luis Alder,Warehouse,supervisor,Hillcrest,man,53,22
Mina Alder,Sales,clerk,Downtown,woman,24,1
Sana Alder,Quality,technician,Riverside,woman,52,27
Vera Alder,Quality,technician,Hillcrest,woman,24,2
Wes Alder,Human Resources,clerk,Downtown,man,46,22
Elke Birch,Quality,chemist,Riverside,woman,46,7
Greta Birch,Human Resources,clerk,Downtown,woman,23,2
Ravi Birch,Shipping,supervisor,Riverside,man,57,20
Dev Cobble,Quality,chemist,Hillcrest,man,24,0
Hana Cobble,Finance,accountant,Downtown,woman,42,12
Sana Cobble,Finance,analyst,Downtown,woman,56,25
Emil Dunmore,Production,operator,Riverside,man,35,14
Gus Dunmore,Production,supervisor,Hillcrest,man,39,6
Nora Dunmore,Production,operator,Riverside,woman,45,4
Tess Dunmore,Production,manager,Hillcrest,woman,55,13
Hana Eastlake,Human Resources,clerk,Downtown,woman,35,14
Hugo Eastlake,Marketing,analyst,Downtown,man,52,19
Kofi Eastlake,Warehouse,operator,Riverside,man,56,25
Sam Eastlake,Quality,technician,Riverside,man,31,7
Carla Fenwick,Warehouse,operator,Riverside,woman,56,10
Dev Fenwick,Shipping,driver,Hillcrest,man,33,11
Femi Fenwick,Production,supervisor,Riverside,man,56,14
Milo Fenwick,Warehouse,operator,Hillcrest,man,53,0
Mina Fenwick,Warehouse,operator,Riverside,woman,37,12
Sana Fenwick,Sales,clerk,Downtown,woman,35,9
Caleb Gale,Production,operator,Riverside,man,48,23
Farah Gale,Quality,technician,Hillcrest,woman,63,4
Femi Gale,Production,supervisor,Hillcrest,man,43,0
Greta Gale,Production,operator,Riverside,woman,36,15
Jonas Gale,Finance,accountant,Downtown,man,61,25
Milo Gale,Production,operator,Hillcrest,man,24,0
Nils Gale,Quality,technician,Riverside,man,46,24
Rosa Gale,Marketing,analyst,Downtown,woman,46,5
Sam Gale,Marketing,analyst,Downtown,man,36,7
Theo Gale,Production,operator,Riverside,man,56,11
Uma Gale,Shipping,driver,Hillcrest,woman,34,3
Vera Gale,Sales,manager,Downtown,woman,54,11
Yara Gale,Sales,analyst,Downtown,woman,39,18
Zoe Gale,Warehouse,operator,Riverside,woman,49,25
Elke Harrow,Production,operator,Riverside,woman,26,2
Priya Harrow,Finance,clerk,Downtown,woman,34,3
Uma Harrow,IT,technician,Downtown,woman,48,24
Dev Ingle,Shipping,clerk,Hillcrest,man,42,20
Elke Ingle,Legal,clerk,Downtown,woman,26,4
Mina Ingle,Production,operator,Riverside,woman,40,11
Yara Ingle,Sales,analyst,Downtown,woman,47,13
Kofi Juniper,Human Resources,manager,Downtown,man,37,6
Wanda Juniper,Production,manager,Hillcrest,woman,45,12
Wes Juniper,Finance,accountant,Downtown,man,42,12
Carla Kestrel,Shipping,driver,Riverside,woman,36,8
Dev Kestrel,Legal,lawyer,Downtown,man,48,17
Gus Kestrel,Production,operator,Hillcrest,man,55,5
Imani Kestrel,Shipping,driver,Riverside,woman,46,17
Jonas Kestrel,Warehouse,supervisor,Riverside,man,39,16
Mina Kestrel,Quality,chemist,Hillcrest,woman,29,7
Nora Kestrel,Finance,manager,Downtown,woman,55,9
Umar Kestrel,Production,operator,Riverside,man,38,13
Dev Larkin,Production,operator,Riverside,man,26,3
Farah Larkin,Production,operator,Riverside,woman,54,8
Mina Larkin,Shipping,driver,Riverside,woman,50,3
Nora Larkin,Warehouse,operator,Riverside,woman,50,10
Zoe Larkin,Quality,supervisor,Hillcrest,woman,59,4
Imani Mallow,Finance,clerk,Downtown,woman,55,2
Sana Mallow,Shipping,supervisor,Hillcrest,woman,51,23
Tess Mallow,Shipping,driver,Riverside,woman,48,23
Umar Mallow,Finance,accountant,Downtown,man,36,7
Gus Nettle,Quality,technician,Hillcrest,man,62,16
Omar Nettle,Quality,supervisor,Hillcrest,man,41,0
Sam Nettle,Production,operator,Hillcrest,man,64,23
Nils Orchard,Finance,analyst,Downtown,man,50,20
Rosa Orchard,Finance,accountant,Downtown,woman,47,12
Carla Pike,Finance,analyst,Downtown,woman,54,15
Dev Pike,Production,operator,Hillcrest,man,59,14
Dina Pike,IT,technician,Downtown,woman,37,3
Emil Pike,Finance,clerk,Downtown,man,42,14
Rosa Pike,Legal,lawyer,Downtown,woman,64,2
Zoe Pike,IT,analyst,Downtown,woman,51,25
Abel Quarry,Shipping,driver,Riverside,man,56,22
Ada Quarry,Quality,technician,Riverside,woman,33,7
Ivan Quarry,Quality,technician,Riverside,man,34,13
Luis Quarry,Quality,chemist,Hillcrest,man,35,13
Nora Quarry,Sales,analyst,Downtown,woman,35,2
Rosa Quarry,Finance,accountant,Downtown,woman,58,12
Tess Quarry,Production,supervisor,Hillcrest,woman,42,3
Uma Quarry,IT,analyst,Downtown,woman,30,6
Umar Quarry,Sales,clerk,Downtown,man,46,2
Wanda Quarry,Production,operator,Riverside,woman,27,5
Dev Rowan,Quality,technician,Riverside,man,26,3
Imani Rowan,Finance,accountant,Downtown,woman,29,3
Joy Rowan,Finance,accountant,Downtown,woman,44,15
Umar Rowan,Production,operator,Riverside,man,60,2
Victor Rowan,Sales,manager,Downtown,man,39,18
Yusuf Rowan,Warehouse,operator,Hillcrest,man,23,1
Dev Sorrel,Shipping,supervisor,Riverside,man,44,20
Dina Sorrel,IT,analyst,Downtown,woman,57,6
Pavel Sorrel,Quality,technician,Riverside,man,38,17
Abel Thistle,Legal,lawyer,Downtown,man,42,7
Greta Thistle,Shipping,driver,Hillcrest,woman,50,14
Luis Thistle,Quality,technician,Hillcrest,man,61,14
Mina Thistle,Quality,technician,Riverside,woman,37,16
Tess Thistle,Marketing,analyst,Downtown,woman,62,17
Farah Underhill,Finance,accountant,Downtown,woman,53,18
Kofi Underhill,Production,operator,Hillcrest,man,59,0
Nils Underhill,Sales,clerk,Downtown,man,38,0
Wes Underhill,Production,operator,Riverside,man,26,5
Lena Vale,Production,operator,Riverside,woman,43,11
Opal Vale,Quality,chemist,Hillcrest,woman,30,2
Abel Wicket,Legal,clerk,Downtown,man,28,4
Boris Wicket,Quality,technician,Hillcrest,man,58,11
Elke Wicket,Production,operator,Riverside,woman,23,1
Farah Wicket,Finance,analyst,Downtown,woman,50,9
Ravi Wicket,Production,operator,Riverside,man,58,0
Vera Wicket,Shipping,driver,Hillcrest,woman,47,25
Caleb Yarrow,Production,operator,Hillcrest,man,37,1
Luis Yarrow,IT,technician,Downtown,man,27,2
Sana Yarrow,Finance,accountant,Downtown,woman,49,10
Victor Yarrow,Marketing,manager,Downtown,man,36,3
Zoe Yarrow,Shipping,clerk,Riverside,woman,63,22
