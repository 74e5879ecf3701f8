/studies/066498682e24884384082c009527cca8/results {"closed_at":"2027-01-09T00:46:45.928Z","experts":1,"secure_at":70,"packages":[{"cost":0,"actions":[],"species_secured":0},{"cost":20,"actions":["Bait"],"species_secured":1}],"cannot_be_secured":[{"species":"Quoll","best_chance":65.00,"actions_not_estimated":[]}],"not_estimated":[]}
/studies/066498682e24884384082c009527cca8/results/pooled {"species":[{"name":"Bilby","experts":1,"baseline":20.00,"actions":[{"name":"Bait","experts":1,"improvement":50.00,"chance":70.00},{"name":"Fence","experts":1,"improvement":75.00,"chance":95.00}]},{"name":"Quoll","experts":1,"baseline":65.00,"actions":[{"name":"Bait","experts":1,"improvement":-65.00,"chance":0.00},{"name":"Fence","experts":1,"improvement":0.00,"chance":65.00}]}]}
/studies/066498682e24884384082c009527cca8/results/best?budget=1000 {"cost":20,"actions":["Bait"],"secured":[{"species":"Bilby","best_action":"Bait","chance":70.00}],"not_secured":[{"species":"Quoll","best_action":null,"harmed_by":"Bait","chance":0.00}],"not_estimated":[]}
/studies/066498682e24884384082c009527cca8/scenarios/066498682e304066d6291823203b4e3a {"title":"Earlier","terms":{},"closed_at":"2027-01-09T00:46:45.928Z","experts":1,"secure_at":70,"packages":[{"cost":0,"actions":[],"species_secured":0},{"cost":20,"actions":["Bait"],"species_secured":1}],"cannot_be_secured":[{"species":"Quoll","best_chance":65.00,"actions_not_estimated":[]}],"not_estimated":[]}
/studies/066498682e24884384082c009527cca8/scenarios/066498682e304066d6291823203b4e3a/best?budget=1000 {"cost":20,"actions":["Bait"],"secured":[{"species":"Bilby","best_action":"Bait","chance":70.00}],"not_secured":[{"species":"Quoll","best_action":null,"harmed_by":"Bait","chance":0.00}],"not_estimated":[],"gained":[],"given_up":[]}
/studies/066498682e34286f425336a4448705b0/results {"closed_at":"2027-01-09T00:46:45.930Z","experts":1,"secure_at":70,"packages":[{"cost":0,"actions":[],"species_secured":1},{"cost":10,"actions":["Bait"],"species_secured":2},{"cost":20,"actions":["Bait","Burn"],"species_secured":3}],"cannot_be_secured":[{"species":"Skink","best_chance":30.00,"actions_not_estimated":["Burn","Fence"]}],"not_estimated":["Moth"]}
/studies/066498682e34286f425336a4448705b0/results/pooled {"species":[{"name":"Bilby","experts":1,"baseline":20.00,"actions":[{"name":"Bait","experts":1,"improvement":70.00,"chance":90.00},{"name":"Burn","experts":1,"improvement":0.00,"chance":20.00}]},{"name":"Wren","experts":1,"baseline":20.00,"actions":[{"name":"Burn","experts":1,"improvement":70.00,"chance":90.00}]},{"name":"Quoll","experts":1,"baseline":80.00,"actions":[]},{"name":"Skink","experts":1,"baseline":30.00,"actions":[{"name":"Bait","experts":1,"improvement":-20.00,"chance":10.00}]}]}
/studies/066498682e34286f425336a4448705b0/results/best?budget=20 {"cost":20,"actions":["Bait","Burn"],"secured":[{"species":"Bilby","best_action":"Bait","chance":90.00},{"species":"Wren","best_action":"Burn","chance":90.00},{"species":"Quoll","best_action":null,"chance":80.00}],"not_secured":[{"species":"Skink","best_action":null,"harmed_by":"Bait","chance":10.00}],"not_estimated":["Moth"]}
/studies/066498682e34286f425336a4448705b0/scenarios/066498682e3bf874ed38ee336e2cf549 {"title":"Earlier","terms":{"ruled_out":["Burn"]},"closed_at":"2027-01-09T00:46:45.930Z","experts":1,"secure_at":70,"packages":[{"cost":0,"actions":[],"species_secured":1},{"cost":10,"actions":["Bait"],"species_secured":2}],"cannot_be_secured":[{"species":"Wren","best_chance":20.00,"actions_not_estimated":["Bait","Fence"]},{"species":"Skink","best_chance":30.00,"actions_not_estimated":["Burn","Fence"]}],"not_estimated":["Moth"]}
/studies/066498682e34286f425336a4448705b0/scenarios/066498682e3bf874ed38ee336e2cf549/best?budget=20 {"cost":10,"actions":["Bait"],"secured":[{"species":"Bilby","best_action":"Bait","chance":90.00},{"species":"Quoll","best_action":null,"chance":80.00}],"not_secured":[{"species":"Wren","best_action":null,"chance":20.00},{"species":"Skink","best_action":null,"harmed_by":"Bait","chance":10.00}],"not_estimated":["Moth"],"gained":[],"given_up":["Wren"]}
/studies/066498682e43c8c8b27f4cd76c915933/results {"closed_at":"2027-01-09T00:46:45.935Z","experts":1,"secure_at":70,"packages":[{"cost":0,"actions":[],"species_secured":0},{"cost":10,"actions":["İzleme"],"species_secured":2}],"cannot_be_secured":[],"not_estimated":[]}
/studies/066498682e43c8c8b27f4cd76c915933/results/pooled {"species":[{"name":"Kızıl geyik","experts":1,"baseline":20.00,"actions":[{"name":"İzleme","experts":1,"improvement":70.00,"chance":90.00},{"name":"izleme","experts":1,"improvement":60.00,"chance":80.00}]},{"name":"KIZIL GEYİK","experts":1,"baseline":20.00,"actions":[{"name":"İzleme","experts":1,"improvement":70.00,"chance":90.00},{"name":"izleme","experts":1,"improvement":60.00,"chance":80.00}]}]}
/studies/066498682e43c8c8b27f4cd76c915933/results/best?budget=20 {"cost":10,"actions":["İzleme"],"secured":[{"species":"Kızıl geyik","best_action":"İzleme","chance":90.00},{"species":"KIZIL GEYİK","best_action":"İzleme","chance":90.00}],"not_secured":[],"not_estimated":[]}
/studies/066498682e43c8c8b27f4cd76c915933/scenarios/066498682e4b98a0052cf4235f8a17d9 {"title":"Earlier","terms":{"ruled_out":["İzleme"],"must_secure":["Kızıl geyik"]},"closed_at":"2027-01-09T00:46:45.935Z","experts":1,"secure_at":70,"packages":[{"cost":20,"actions":["izleme"],"species_secured":2}],"cannot_be_secured":[],"not_estimated":[]}
/studies/066498682e43c8c8b27f4cd76c915933/scenarios/066498682e4b98a0052cf4235f8a17d9/best?budget=20 {"cost":20,"actions":["izleme"],"secured":[{"species":"Kızıl geyik","best_action":"izleme","chance":80.00},{"species":"KIZIL GEYİK","best_action":"izleme","chance":80.00}],"not_secured":[],"not_estimated":[],"gained":[],"given_up":[]}
