{"stet_version":2,"concordance":{"old_list":{"title":"Ames 1950","species":[{"name":"Bembex alba","author":"","range":[],"drawer":""}],"is_title_typed":false},"revised":{"title":"Bell 2020","species":[{"name":"Bembex alba","author":"","range":["North","South (introduced)"],"drawer":""},{"name":"Bembex nigra","author":"","range":["South"],"drawer":""}],"is_title_typed":false},"synonyms":[{"pair":{"from":"Bembex alba","to":"Bembex nigra"},"is_in_part":true}],"own_links":[],"marks":[{"pair":{"from":"Bembex alba","to":"Bembex alba"},"relation":"broader"},{"pair":{"from":"Bembex alba","to":"Bembex nigra"},"relation":"broader"}]},"register":{"specimens":{"1":{"number":"1","history":[{"name":"Bembex alba","basis":"catalog","by":"","date":"","source":"","note":""},{"name":"Bembex nigra","basis":"range","by":"Li","date":"2027-01-05","source":"Bell 2020","note":""}],"place":"","areas":["South"],"collected":"","drawer":"","awaits_label":false},"2":{"number":"2","history":[{"name":"Bembex alba","basis":"catalog","by":"","date":"","source":"","note":""}],"place":"","areas":["North"],"collected":"","drawer":"","awaits_label":false},"3":{"number":"3","history":[{"name":"Bembex alba","basis":"catalog","by":"","date":"","source":"","note":""},{"name":"Bembex alba","basis":"expert","by":"N. Okafor","date":"2027-01-06","source":"Bell 2020","note":""}],"place":"","areas":["South","North"],"collected":"","drawer":"","awaits_label":true}},"last_rows":{"1":{"place":"","areas":["South"],"is_assumed":false},"2":{"place":"","areas":["North"],"is_assumed":false},"3":{"place":"","areas":["South","North"],"is_assumed":false}}},"atlas":{"width":1000,"height":1000,"regions":[]},"is_example":false}
