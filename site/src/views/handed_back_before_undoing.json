{"approved":[{"number":1041,"plan":{"job":{"title":"Replace the metering module","company":"Boyne Electrical","lead":"Eoin Farrell","crew":[]},"equipment":"pdu_1a","booking":{"period":{"start":501104,"length":4},"breakers":["a8"]}},"stage":{"handed_back":["Niamh Costello",{"name":"Niamh Costello","at":"2027-03-02T08:05:00.999252Z"},{"name":"Donal Hurley","at":"2027-03-02T09:20:00.999252Z"}]},"signatures":{"standing":[["carrig",{"signer":"Deirdre Walsh","accepted":[{"hour":501104,"rack":"r102","loss":"feed"},{"hour":501104,"rack":"r103","loss":"feed"},{"hour":501105,"rack":"r102","loss":"feed"},{"hour":501105,"rack":"r103","loss":"feed"},{"hour":501106,"rack":"r102","loss":"feed"},{"hour":501106,"rack":"r103","loss":"feed"},{"hour":501107,"rack":"r102","loss":"feed"},{"hour":501107,"rack":"r103","loss":"feed"}]}],["puca",{"signer":"Saoirse Quinn","accepted":[{"hour":501104,"rack":"r101","loss":"power"},{"hour":501105,"rack":"r101","loss":"power"},{"hour":501106,"rack":"r101","loss":"power"},{"hour":501107,"rack":"r101","loss":"power"}]}],["slaney",{"signer":"Tom Redmond","accepted":[{"hour":501104,"rack":"r104","loss":"feed"},{"hour":501105,"rack":"r104","loss":"feed"},{"hour":501106,"rack":"r104","loss":"feed"},{"hour":501107,"rack":"r104","loss":"feed"}]}]],"cleared":[]}},{"number":1042,"plan":{"job":{"title":"Renew fans and capacitors","company":"Corrib Power","lead":"Marta Nowak","crew":["Colm Hession"]},"equipment":"ups_b","booking":{"period":{"start":501128,"length":8},"breakers":["b3","b4","b5"]}},"stage":{"approved":"Niamh Costello"},"signatures":{"standing":[["tonn",{"signer":"Aoife Brennan","accepted":[{"hour":501128,"rack":"r204","loss":"battery"},{"hour":501129,"rack":"r204","loss":"battery"},{"hour":501130,"rack":"r204","loss":"battery"},{"hour":501131,"rack":"r204","loss":"battery"},{"hour":501132,"rack":"r204","loss":"battery"},{"hour":501133,"rack":"r204","loss":"battery"},{"hour":501134,"rack":"r204","loss":"battery"},{"hour":501135,"rack":"r204","loss":"battery"}]}]],"cleared":[]}}],"requests":[{"number":1043,"plan":{"job":{"title":"Test the windings","company":"Suir High Voltage","lead":"Pádraig Lacey","crew":["Femi Adeyemi"]},"equipment":"transformer_a","booking":{"period":{"start":501134,"length":4},"breakers":["a1","a2"]}},"stage":"submitted","signatures":{"standing":[["carrig",{"signer":"Deirdre Walsh","accepted":[{"hour":501134,"rack":"r102","loss":"both"},{"hour":501134,"rack":"r103","loss":"both"},{"hour":501135,"rack":"r102","loss":"both"},{"hour":501135,"rack":"r103","loss":"both"},{"hour":501136,"rack":"r102","loss":"feed"},{"hour":501136,"rack":"r103","loss":"feed"},{"hour":501137,"rack":"r102","loss":"feed"},{"hour":501137,"rack":"r103","loss":"feed"}]}],["fiachra",{"signer":"Anil Menon","accepted":[{"hour":501134,"rack":"r201","loss":"both"},{"hour":501134,"rack":"r202","loss":"both"},{"hour":501135,"rack":"r201","loss":"both"},{"hour":501135,"rack":"r202","loss":"both"},{"hour":501136,"rack":"r201","loss":"feed"},{"hour":501136,"rack":"r202","loss":"feed"},{"hour":501137,"rack":"r201","loss":"feed"},{"hour":501137,"rack":"r202","loss":"feed"}]}],["puca",{"signer":"Saoirse Quinn","accepted":[{"hour":501134,"rack":"r101","loss":"power"},{"hour":501134,"rack":"r303","loss":"both"},{"hour":501134,"rack":"r304","loss":"both"},{"hour":501135,"rack":"r101","loss":"power"},{"hour":501135,"rack":"r303","loss":"both"},{"hour":501135,"rack":"r304","loss":"both"},{"hour":501136,"rack":"r101","loss":"power"},{"hour":501136,"rack":"r303","loss":"feed"},{"hour":501136,"rack":"r304","loss":"feed"},{"hour":501137,"rack":"r101","loss":"power"},{"hour":501137,"rack":"r303","loss":"feed"},{"hour":501137,"rack":"r304","loss":"feed"}]}],["slaney",{"signer":"Tom Redmond","accepted":[{"hour":501134,"rack":"r104","loss":"both"},{"hour":501134,"rack":"r301","loss":"both"},{"hour":501134,"rack":"r302","loss":"both"},{"hour":501135,"rack":"r104","loss":"both"},{"hour":501135,"rack":"r301","loss":"both"},{"hour":501135,"rack":"r302","loss":"both"},{"hour":501136,"rack":"r104","loss":"feed"},{"hour":501136,"rack":"r301","loss":"feed"},{"hour":501136,"rack":"r302","loss":"feed"},{"hour":501137,"rack":"r104","loss":"feed"},{"hour":501137,"rack":"r301","loss":"feed"},{"hour":501137,"rack":"r302","loss":"feed"}]}],["tonn",{"signer":"Aoife Brennan","accepted":[{"hour":501134,"rack":"r203","loss":"both"},{"hour":501134,"rack":"r204","loss":"battery"},{"hour":501135,"rack":"r203","loss":"both"},{"hour":501135,"rack":"r204","loss":"battery"},{"hour":501136,"rack":"r203","loss":"feed"},{"hour":501137,"rack":"r203","loss":"feed"}]}]],"cleared":[]}},{"number":1044,"plan":{"job":{"title":"Retorque the busbar joints","company":"Dodder","lead":"Ciarán Byrne","crew":["Lukas Petraitis"]},"equipment":"output_board_b","booking":{"period":{"start":501106,"length":6},"breakers":["b5","b6"]}},"stage":{"draft":null},"signatures":{"standing":[],"cleared":[]}}],"next_number":1045}
