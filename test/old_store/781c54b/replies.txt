/studies/066491bb821d30027e1432ba3d21fcac {"id":"066491bb821d30027e1432ba3d21fcac","title":"Closed","owner":"ann","is_closed":true,"your_role":"owner","secure_at":70,"actions":[{"name":"Bait","cost":100},{"name":"Signs","cost":1}],"species":["Bilby","Quoll"]}
/studies/066491bb821d30027e1432ba3d21fcac/people {"people":[{"name":"ann","role":"owner","has_estimated":false},{"name":"eve","role":"expert","has_estimated":true}]}
/studies/066491bb821d30027e1432ba3d21fcac/results {"closed_at":"2027-01-08T16:48:59.173Z","experts":1,"secure_at":70,"packages":[{"cost":0,"actions":[],"species_secured":1},{"cost":101,"actions":["Bait","Signs"],"species_secured":2}],"cannot_be_secured":[],"not_estimated":[]}
/studies/066491bb821d30027e1432ba3d21fcac/results/pooled {"species":[{"name":"Bilby","experts":1,"baseline":20.00,"actions":[{"name":"Bait","experts":1,"improvement":70.00,"chance":90.00},{"name":"Signs","experts":1,"improvement":0.00,"chance":20.00}]},{"name":"Quoll","experts":1,"baseline":80.00,"actions":[{"name":"Bait","experts":1,"improvement":-70.00,"chance":10.00},{"name":"Signs","experts":1,"improvement":0.00,"chance":80.00}]}]}
/studies/066491bb821d30027e1432ba3d21fcac/results/best?budget=0 {"cost":0,"actions":[],"secured":[{"species":"Quoll","best_action":null,"chance":80.00}],"not_secured":[{"species":"Bilby","best_action":null,"chance":20.00}],"not_estimated":[]}
/studies/066491bb821d30027e1432ba3d21fcac/results/best?budget=200 {"cost":101,"actions":["Bait","Signs"],"secured":[{"species":"Bilby","best_action":"Bait","chance":90.00},{"species":"Quoll","best_action":"Signs","chance":80.00}],"not_secured":[],"not_estimated":[]}
/studies/066491bb825bb09958af884884aa1eac {"id":"066491bb825bb09958af884884aa1eac","title":"Patchy","owner":"ann","is_closed":true,"your_role":"owner","secure_at":70,"actions":[{"name":"Burn","cost":10},{"name":"Fence","cost":20},{"name":"Weed","cost":5}],"species":["Parrot","Wren","Skink","Moth","Frog","Dodo"]}
/studies/066491bb825bb09958af884884aa1eac/people {"people":[{"name":"ann","role":"owner","has_estimated":false},{"name":"eve","role":"expert","has_estimated":true},{"name":"fay","role":"expert","has_estimated":true}]}
/studies/066491bb825bb09958af884884aa1eac/results {"closed_at":"2027-01-08T16:48:59.188Z","experts":2,"secure_at":70,"packages":[{"cost":0,"actions":[],"species_secured":0},{"cost":5,"actions":["Weed"],"species_secured":1},{"cost":10,"actions":["Burn"],"species_secured":2},{"cost":15,"actions":["Burn","Weed"],"species_secured":3},{"cost":35,"actions":["Burn","Fence","Weed"],"species_secured":4}],"cannot_be_secured":[{"species":"Moth","best_chance":60.50,"actions_not_estimated":[]}],"not_estimated":["Dodo"]}
/studies/066491bb825bb09958af884884aa1eac/results/pooled {"species":[{"name":"Parrot","experts":1,"baseline":30.00,"actions":[{"name":"Burn","experts":1,"improvement":50.00,"chance":80.00},{"name":"Fence","experts":1,"improvement":0.00,"chance":30.00}]},{"name":"Wren","experts":1,"baseline":30.00,"actions":[{"name":"Burn","experts":1,"improvement":45.00,"chance":75.00}]},{"name":"Skink","experts":2,"baseline":40.50,"actions":[{"name":"Burn","experts":2,"improvement":-23.00,"chance":17.50},{"name":"Fence","experts":1,"improvement":50.00,"chance":90.50}]},{"name":"Moth","experts":2,"baseline":60.50,"actions":[{"name":"Burn","experts":1,"improvement":-30.00,"chance":30.50},{"name":"Fence","experts":1,"improvement":-10.00,"chance":50.50},{"name":"Weed","experts":1,"improvement":-10.00,"chance":50.50}]},{"name":"Frog","experts":2,"baseline":22.50,"actions":[{"name":"Burn","experts":1,"improvement":-20.00,"chance":2.50},{"name":"Fence","experts":1,"improvement":0.00,"chance":22.50},{"name":"Weed","experts":2,"improvement":62.50,"chance":85.00}]}]}
/studies/066491bb825bb09958af884884aa1eac/results/best?budget=0 {"cost":0,"actions":[],"secured":[],"not_secured":[{"species":"Parrot","best_action":null,"chance":30.00},{"species":"Wren","best_action":null,"chance":30.00},{"species":"Skink","best_action":null,"chance":40.50},{"species":"Moth","best_action":null,"chance":60.50},{"species":"Frog","best_action":null,"chance":22.50}],"not_estimated":["Dodo"]}
/studies/066491bb825bb09958af884884aa1eac/results/best?budget=5 {"cost":5,"actions":["Weed"],"secured":[{"species":"Frog","best_action":"Weed","chance":85.00}],"not_secured":[{"species":"Parrot","best_action":null,"chance":30.00},{"species":"Wren","best_action":null,"chance":30.00},{"species":"Skink","best_action":null,"chance":40.50},{"species":"Moth","best_action":"Weed","chance":50.50}],"not_estimated":["Dodo"]}
/studies/066491bb825bb09958af884884aa1eac/results/best?budget=10 {"cost":10,"actions":["Burn"],"secured":[{"species":"Parrot","best_action":"Burn","chance":80.00},{"species":"Wren","best_action":"Burn","chance":75.00}],"not_secured":[{"species":"Skink","best_action":"Burn","chance":17.50},{"species":"Moth","best_action":"Burn","chance":30.50},{"species":"Frog","best_action":"Burn","chance":2.50}],"not_estimated":["Dodo"]}
/studies/066491bb825bb09958af884884aa1eac/results/best?budget=15 {"cost":15,"actions":["Burn","Weed"],"secured":[{"species":"Parrot","best_action":"Burn","chance":80.00},{"species":"Wren","best_action":"Burn","chance":75.00},{"species":"Frog","best_action":"Weed","chance":85.00}],"not_secured":[{"species":"Skink","best_action":"Burn","chance":17.50},{"species":"Moth","best_action":"Weed","chance":50.50}],"not_estimated":["Dodo"]}
/studies/066491bb825bb09958af884884aa1eac/results/best?budget=35 {"cost":35,"actions":["Burn","Fence","Weed"],"secured":[{"species":"Parrot","best_action":"Burn","chance":80.00},{"species":"Wren","best_action":"Burn","chance":75.00},{"species":"Skink","best_action":"Fence","chance":90.50},{"species":"Frog","best_action":"Weed","chance":85.00}],"not_secured":[{"species":"Moth","best_action":"Fence","chance":50.50}],"not_estimated":["Dodo"]}
