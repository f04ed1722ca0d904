{"stet_version":2,"concordance":{"old_list":{"title":"Ames 1950","species":[{"name":"Bembex alba","author":"","range":[],"drawer":""}],"is_title_typed":false},"revised":{"title":"Bell 2020","species":[{"name":"Bembex alba","author":"","range":["Scotland","Wales"],"drawer":""},{"name":"Bembex nigra","author":"","range":["Fife","Kent"],"drawer":""}],"is_title_typed":false},"synonyms":[{"pair":{"from":"Bembex alba","to":"Bembex nigra"},"is_in_part":true}],"own_links":[],"marks":[{"pair":{"from":"Bembex alba","to":"Bembex alba"},"relation":"broader"},{"pair":{"from":"Bembex alba","to":"Bembex nigra"},"relation":"broader"}],"accepted_areas":["Wales"]},"register":{"specimens":{"1":{"number":"1","history":[{"name":"Bembex alba","basis":"catalog","by":"","date":"","source":"","note":""},{"name":"Bembex nigra","basis":"range","by":"Li","date":"2027-01-07","source":"Bell 2020","note":""}],"place":"","areas":["Fife"],"collected":"","drawer":"","awaits_label":false},"2":{"number":"2","history":[{"name":"Bembex alba","basis":"catalog","by":"","date":"","source":"","note":""}],"place":"","areas":["Scotland"],"collected":"","drawer":"","awaits_label":false},"3":{"number":"3","history":[{"name":"Bembex alba","basis":"catalog","by":"","date":"","source":"","note":""}],"place":"","areas":["Kent"],"collected":"","drawer":"","awaits_label":false},"4":{"number":"4","history":[{"name":"Bembex alba","basis":"catalog","by":"","date":"","source":"","note":""}],"place":"","areas":["Argyll"],"collected":"","drawer":"","awaits_label":false},"5":{"number":"5","history":[{"name":"Bembex alba","basis":"catalog","by":"","date":"","source":"","note":""}],"place":"","areas":["Fifeshire"],"collected":"","drawer":"","awaits_label":false},"6":{"number":"6","history":[{"name":"Bembex alba","basis":"catalog","by":"","date":"","source":"","note":""},{"name":"Bembex nigra","basis":"expert","by":"N. Okafor","date":"2027-01-07","source":"Bell 2020","note":""}],"place":"","areas":["England"],"collected":"","drawer":"","awaits_label":true},"7":{"number":"7","history":[{"name":"Bembex alba","basis":"catalog","by":"","date":"","source":"","note":""}],"place":"Kent","areas":[],"collected":"","drawer":"","awaits_label":false}},"last_rows":{"1":{"place":"","areas":["Fife"],"drawer":"","is_assumed":false},"2":{"place":"","areas":["Scotland"],"drawer":"","is_assumed":false},"3":{"place":"","areas":["Kent"],"drawer":"","is_assumed":false},"4":{"place":"","areas":["Argyll"],"drawer":"","is_assumed":false},"5":{"place":"","areas":["Fifeshire"],"drawer":"","is_assumed":false},"6":{"place":"","areas":["England"],"drawer":"","is_assumed":false},"7":{"place":"Kent","areas":[],"drawer":"","is_assumed":false}}},"atlas":{"width":1000,"height":1000,"regions":[]},"is_example":false}
