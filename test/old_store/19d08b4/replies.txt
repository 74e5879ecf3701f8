/studies/066498682f45981608aee29e11967dcc/results {"closed_at":"2027-01-09T00:46:46.001Z","experts":1,"secure_at":70,"packages":[{"cost":0,"actions":[],"species_secured":0},{"cost":20,"actions":["Fox bait"],"species_secured":1}],"cannot_be_secured":[],"not_estimated":[]}
/studies/066498682f45981608aee29e11967dcc/results/pooled {"species":[{"name":"Bilby","experts":1,"baseline":20.00,"actions":[{"name":"Fox bait","experts":1,"improvement":70.00,"chance":90.00}]}]}
/studies/066498682f45981608aee29e11967dcc/results/best?budget=20 {"cost":20,"actions":["Fox bait"],"secured":[{"species":"Bilby","best_action":"Fox bait","chance":90.00}],"not_secured":[],"not_estimated":[]}
