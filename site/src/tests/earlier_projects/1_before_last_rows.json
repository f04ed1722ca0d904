{"concordance":{"old_list":{"title":"Ames 1950","species":[{"name":"Bembex alba","author":"","range":[],"drawer":""}]},"revised":{"title":"Bell 2020","species":[{"name":"Bembex alba","author":"","range":["North","South."],"drawer":""},{"name":"Bembex nigra","author":"","range":["South"],"drawer":""}]},"synonyms":[{"pair":{"from":"Bembex alba","to":"Bembex nigra"},"is_in_part":true}],"own_links":[],"marks":[{"pair":{"from":"Bembex alba","to":"Bembex alba"},"relation":"broader"},{"pair":{"from":"Bembex alba","to":"Bembex nigra"},"relation":"broader"}]},"register":{"specimens":{"1":{"number":"1","history":[{"name":"Bembex alba","basis":"catalog","by":"","date":"","source":"","note":""}],"place":"","areas":["South"],"collected":"","drawer":"","awaits_label":false},"2":{"number":"2","history":[{"name":"Bembex alba","basis":"catalog","by":"","date":"","source":"","note":""}],"place":"","areas":["North"],"collected":"","drawer":"","awaits_label":false},"3":{"number":"3","history":[{"name":"Bembex alba","basis":"catalog","by":"","date":"","source":"","note":""}],"place":"","areas":["South"],"collected":"","drawer":"","awaits_label":false}}},"atlas":{"width":1000,"height":1000,"regions":[]},"is_example":false}
