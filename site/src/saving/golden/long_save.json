{"moves":[
{"care":"feed"},"go_on",{"care":"play"},"go_on",{"care":"cuddle"},"go_on",{"care":"nothing"},"go_on",{"care":"feed"},"go_on",{"care":"tuck_in"},"go_on",
"go_on",{"care":"feed"},"go_on",{"care":"play"},"go_on",{"care":"play"},"go_on",{"care":"cuddle"},"go_on",{"care":"cuddle"},"go_on",{"care":"tuck_in"},"go_on","sleep",
"go_on",{"care":"nothing"},"go_on",{"care":"play"},"go_on",{"care":"play"},"go_on",{"care":"feed"},"go_on",{"care":"cuddle"},"go_on",{"care":"tuck_in"},"go_on","sleep",
"go_on",{"care":"nothing"},"go_on",{"care":"cuddle"},"go_on",{"care":"nothing"},"go_on",{"care":"feed"},"go_on",{"care":"cuddle"},"go_on",{"care":"feed"},"go_on","sleep",
{"care":"cuddle"},"go_on",{"care":"feed"},"go_on",{"care":"play"},"go_on",{"care":"play"},"go_on",{"care":"nothing"},"go_on",{"care":"cuddle"},"go_on","sleep",
{"care":"cuddle"},"go_on",{"care":"play"},"go_on",{"care":"cuddle"},"go_on",{"care":"play"},"go_on",{"care":"tuck_in"},"go_on",{"care":"nothing"},"go_on","sleep",
{"care":"play"},"go_on",{"care":"nothing"},"go_on",{"care":"play"},"go_on",{"care":"cuddle"},"go_on",{"care":"tuck_in"},"go_on",{"care":"cuddle"},"go_on",{"pretend":{"situation":{"signal":"fidgeting","is_rumbling":false,"is_dark":true,"is_stormy":false,"has_cat":false},"care":"play"}},"go_on",{"pretend":{"situation":{"signal":"humming","is_rumbling":false,"is_dark":true,"is_stormy":true,"has_cat":false},"care":"nothing"}},"go_on","sleep",
{"care":"cuddle"},"go_on",{"care":"play"},"go_on",{"care":"feed"},"go_on",{"care":"cuddle"},"go_on",{"care":"tuck_in"},"go_on",{"care":"play"},"go_on",{"pretend":{"situation":{"signal":"yawning","is_rumbling":false,"is_dark":false,"is_stormy":true,"has_cat":false},"care":"play"}},"go_on","sleep",
{"care":"feed"},"go_on",{"care":"cuddle"},"go_on",{"care":"play"},"go_on",{"care":"nothing"},"go_on",{"care":"play"},"go_on",{"care":"tuck_in"},"go_on","go_on",{"pretend":{"situation":{"signal":"humming","is_rumbling":false,"is_dark":true,"is_stormy":true,"has_cat":true},"care":"cuddle"}},"go_on","sleep",
{"care":"nothing"},"go_on",{"care":"feed"},"go_on",{"care":"play"},"go_on",{"care":"feed"},"go_on",{"care":"tuck_in"},"go_on",{"care":"cuddle"},"go_on","sleep",
{"care":"feed"},"go_on",{"care":"cuddle"},"go_on",{"care":"nothing"},"go_on",{"care":"play"},"go_on",{"care":"tuck_in"},"go_on",{"care":"play"},"go_on","sleep",
{"care":"feed"},"go_on",{"care":"cuddle"},"go_on",{"care":"play"},"go_on",{"care":"nothing"},"go_on",{"care":"cuddle"},"go_on",{"care":"play"},"go_on",{"pretend":{"situation":{"signal":"yawning","is_rumbling":false,"is_dark":false,"is_stormy":true,"has_cat":false},"care":"nothing"}},"go_on",{"pretend":{"situation":{"signal":"humming","is_rumbling":true,"is_dark":true,"is_stormy":false,"has_cat":true},"care":"cuddle"}},"go_on","sleep",
{"care":"nothing"},"go_on",{"care":"feed"},"go_on",{"care":"cuddle"},"go_on",{"care":"cuddle"},"go_on",{"care":"tuck_in"},"go_on",{"care":"play"},"go_on",{"pretend":{"situation":{"signal":"yawning","is_rumbling":false,"is_dark":true,"is_stormy":false,"has_cat":true},"care":"feed"}},"go_on","sleep",
{"care":"play"},"go_on",{"care":"cuddle"},"go_on",{"care":"play"},"go_on",{"care":"nothing"},"go_on",{"care":"play"},"go_on",{"care":"play"},"go_on","sleep",
{"care":"cuddle"},"go_on",{"care":"feed"},"go_on",{"care":"cuddle"},"go_on",{"care":"feed"},"go_on",{"care":"nothing"},"go_on",{"care":"nothing"},"go_on","sleep",
{"care":"cuddle"},"go_on",{"care":"cuddle"},"go_on",{"care":"feed"},"go_on",{"care":"play"},"go_on",{"care":"feed"},"go_on",{"care":"nothing"},"go_on","sleep",
{"care":"cuddle"},"go_on",{"care":"cuddle"},"go_on",{"care":"play"},"go_on",{"care":"nothing"},"go_on",{"care":"feed"},"go_on",{"care":"tuck_in"},"go_on","sleep",
{"care":"feed"},"go_on",{"care":"cuddle"},"go_on",{"care":"nothing"},"go_on",{"care":"feed"},"go_on",{"care":"nothing"},"go_on",{"care":"cuddle"},"go_on",{"pretend":{"situation":{"signal":"crying","is_rumbling":false,"is_dark":false,"is_stormy":true,"has_cat":true},"care":"feed"}},"go_on",{"pretend":{"situation":{"signal":"humming","is_rumbling":false,"is_dark":false,"is_stormy":false,"has_cat":true},"care":"cuddle"}},"go_on",{"pretend":{"situation":{"signal":"fidgeting","is_rumbling":false,"is_dark":false,"is_stormy":false,"has_cat":false},"care":"play"}},"go_on","sleep",
{"care":"nothing"},"go_on",{"care":"play"},"go_on",{"care":"cuddle"},"go_on",{"care":"play"},"go_on",{"care":"feed"},"go_on",{"care":"tuck_in"},"go_on","sleep",
{"care":"play"},"go_on",{"care":"cuddle"},"go_on",{"care":"play"},"go_on",{"care":"cuddle"},"go_on",{"care":"feed"},"go_on",{"care":"play"},"go_on","sleep",
{"care":"feed"},"go_on",{"care":"cuddle"},"go_on",{"care":"play"},"go_on",{"care":"feed"},"go_on",{"care":"cuddle"},"go_on",{"care":"tuck_in"},"go_on",{"pretend":{"situation":{"signal":"humming","is_rumbling":true,"is_dark":true,"is_stormy":true,"has_cat":false},"care":"feed"}},"go_on",{"pretend":{"situation":{"signal":"yawning","is_rumbling":true,"is_dark":false,"is_stormy":true,"has_cat":false},"care":"nothing"}},"go_on","sleep",
{"care":"play"},"go_on",{"care":"play"},"go_on",{"care":"cuddle"},"go_on",{"care":"nothing"},"go_on",{"care":"play"},"go_on",{"care":"feed"},"go_on",{"pretend":{"situation":{"signal":"crying","is_rumbling":false,"is_dark":true,"is_stormy":false,"has_cat":false},"care":"feed"}},"go_on",{"pretend":{"situation":{"signal":"humming","is_rumbling":true,"is_dark":false,"is_stormy":true,"has_cat":false},"care":"nothing"}},"go_on","sleep",
{"care":"cuddle"},"go_on",{"care":"play"},"go_on",{"care":"nothing"},"go_on",{"care":"cuddle"},"go_on",{"care":"tuck_in"},"go_on",{"care":"cuddle"},"go_on","sleep",
{"care":"cuddle"},"go_on",{"care":"play"},"go_on",{"care":"feed"},"go_on",{"care":"cuddle"},"go_on",{"care":"nothing"},"go_on",{"care":"tuck_in"},"go_on","sleep",
{"care":"nothing"},"go_on",{"care":"tuck_in"},"go_on",{"care":"cuddle"},"go_on",{"care":"nothing"},"go_on",{"care":"feed"},"go_on",{"care":"play"},"go_on","sleep",
{"care":"cuddle"},"go_on",{"care":"nothing"},"go_on",{"care":"nothing"},"go_on",{"care":"tuck_in"},"go_on",{"care":"tuck_in"},"go_on",{"care":"play"},"go_on",{"pretend":{"situation":{"signal":"crying","is_rumbling":true,"is_dark":true,"is_stormy":true,"has_cat":false},"care":"cuddle"}},"go_on",{"pretend":{"situation":{"signal":"fidgeting","is_rumbling":false,"is_dark":false,"is_stormy":true,"has_cat":false},"care":"nothing"}},"go_on","sleep",
{"care":"play"},"go_on",{"care":"play"},"go_on",{"care":"nothing"},"go_on",{"care":"cuddle"},"go_on",{"care":"feed"},"go_on",{"care":"tuck_in"},"go_on","sleep",
{"care":"nothing"},"go_on",{"care":"feed"},"go_on",{"care":"play"},"go_on",{"care":"nothing"},"go_on",{"care":"nothing"},"go_on",{"care":"tuck_in"},"go_on","sleep",
{"care":"nothing"},"go_on",{"care":"play"},"go_on",{"care":"cuddle"},"go_on",{"care":"play"},"go_on",{"care":"tuck_in"},"go_on",{"care":"cuddle"},"go_on","sleep",
{"care":"play"},"go_on",{"care":"feed"},"go_on",{"care":"nothing"},"go_on",{"care":"cuddle"},"go_on",{"care":"feed"},"go_on",{"care":"play"},"go_on","sleep",
{"care":"play"},"go_on",{"care":"play"},"go_on",{"care":"cuddle"},"go_on",{"care":"nothing"},"go_on",{"care":"feed"},"go_on",{"care":"tuck_in"},"go_on","sleep",
{"care":"tuck_in"},"go_on",{"care":"feed"},"go_on",{"care":"play"},"go_on",{"care":"cuddle"},"go_on",{"care":"cuddle"},"go_on",{"care":"nothing"},"go_on",{"pretend":{"situation":{"signal":"yawning","is_rumbling":false,"is_dark":true,"is_stormy":false,"has_cat":false},"care":"tuck_in"}},"go_on",{"pretend":{"situation":{"signal":"fidgeting","is_rumbling":false,"is_dark":true,"is_stormy":false,"has_cat":false},"care":"cuddle"}},"go_on","sleep",
{"care":"tuck_in"},"go_on",{"care":"cuddle"},"go_on",{"care":"play"},"go_on",{"care":"play"},"go_on",{"care":"nothing"},"go_on",{"care":"cuddle"},"go_on",{"pretend":{"situation":{"signal":"yawning","is_rumbling":true,"is_dark":false,"is_stormy":true,"has_cat":false},"care":"feed"}},"go_on","sleep",
{"care":"play"},"go_on",{"care":"cuddle"},"go_on",{"care":"feed"},"go_on",{"care":"play"},"go_on",{"care":"nothing"},"go_on",{"care":"feed"},"go_on","sleep",
{"care":"play"},"go_on",{"care":"cuddle"},"go_on",{"care":"tuck_in"},"go_on",{"care":"tuck_in"},"go_on",{"care":"tuck_in"},"go_on",{"care":"cuddle"},"go_on","sleep",
{"care":"cuddle"},"go_on",{"care":"play"},"go_on",{"care":"play"},"go_on",{"care":"cuddle"},"go_on",{"care":"play"},"go_on",{"care":"nothing"},"go_on","sleep",
{"care":"feed"},"go_on",{"care":"cuddle"},"go_on",{"care":"nothing"},"go_on",{"care":"play"},"go_on",{"care":"tuck_in"},"go_on",{"care":"play"},"go_on","sleep",
{"care":"play"},"go_on",{"care":"feed"},"go_on",{"care":"play"},"go_on",{"care":"tuck_in"},"go_on",{"care":"cuddle"},"go_on",{"care":"tuck_in"},"go_on","sleep",
{"care":"cuddle"},"go_on",{"care":"play"},"go_on",{"care":"play"},"go_on",{"care":"nothing"},"go_on",{"care":"cuddle"},"go_on",{"care":"cuddle"},"go_on","sleep",
{"care":"cuddle"},"go_on",{"care":"play"},"go_on",{"care":"play"},"go_on",{"care":"nothing"},"go_on",{"care":"cuddle"},"go_on",{"care":"tuck_in"},"go_on",{"pretend":{"situation":{"signal":"crying","is_rumbling":true,"is_dark":false,"is_stormy":false,"has_cat":false},"care":"cuddle"}},"go_on","sleep",
{"care":"play"},"go_on",{"care":"nothing"},"go_on",{"care":"feed"},"go_on",{"care":"cuddle"},"go_on",{"care":"tuck_in"},"go_on",{"care":"tuck_in"},"go_on","sleep",
{"care":"nothing"},"go_on",{"care":"play"},"go_on",{"care":"play"},"go_on",{"care":"nothing"},"go_on",{"care":"tuck_in"},"go_on",{"care":"tuck_in"},"go_on","sleep",
{"care":"cuddle"},"go_on",{"care":"nothing"},"go_on",{"care":"cuddle"},"go_on",{"care":"play"},"go_on",{"care":"feed"},"go_on",{"care":"play"},"go_on","sleep",
{"care":"cuddle"},"go_on",{"care":"nothing"},"go_on",{"care":"play"},"go_on",{"care":"play"},"go_on",{"care":"cuddle"},"go_on",{"care":"cuddle"},"go_on",{"pretend":{"situation":{"signal":"humming","is_rumbling":false,"is_dark":true,"is_stormy":true,"has_cat":true},"care":"cuddle"}},"go_on",{"pretend":{"situation":{"signal":"humming","is_rumbling":false,"is_dark":false,"is_stormy":true,"has_cat":true},"care":"cuddle"}},"go_on","sleep",
{"care":"play"},"go_on",{"care":"feed"},"go_on",{"care":"feed"},"go_on",{"care":"play"},"go_on",{"care":"tuck_in"},"go_on",{"care":"nothing"},"go_on","sleep",
{"care":"play"},"go_on",{"care":"cuddle"},"go_on",{"care":"cuddle"},"go_on",{"care":"play"},"go_on",{"care":"tuck_in"},"go_on",{"care":"cuddle"},"go_on",{"pretend":{"situation":{"signal":"crying","is_rumbling":true,"is_dark":false,"is_stormy":true,"has_cat":false},"care":"feed"}},"go_on",{"pretend":{"situation":{"signal":"yawning","is_rumbling":false,"is_dark":false,"is_stormy":true,"has_cat":false},"care":"cuddle"}},"go_on",{"pretend":{"situation":{"signal":"crying","is_rumbling":false,"is_dark":false,"is_stormy":false,"has_cat":true},"care":"tuck_in"}},"go_on","sleep",
{"care":"cuddle"},"go_on",{"care":"nothing"},"go_on",{"care":"cuddle"},"go_on",{"care":"feed"},"go_on",{"care":"nothing"},"go_on",{"care":"tuck_in"},"go_on","sleep",
{"care":"cuddle"},"go_on",{"care":"play"},"go_on",{"care":"nothing"},"go_on",{"care":"tuck_in"},"go_on",{"care":"tuck_in"},"go_on",{"care":"feed"},"go_on",{"pretend":{"situation":{"signal":"crying","is_rumbling":true,"is_dark":true,"is_stormy":true,"has_cat":true},"care":"cuddle"}},"go_on","sleep",
{"care":"feed"},"go_on",{"care":"play"},"go_on",{"care":"nothing"},"go_on",{"care":"cuddle"},"go_on",{"care":"tuck_in"},"go_on",{"care":"play"},"go_on","sleep",
{"care":"play"},"go_on",{"care":"cuddle"},"go_on",{"care":"cuddle"},"go_on",{"care":"feed"},"go_on",{"care":"play"},"go_on",{"care":"nothing"},"go_on","sleep",
{"care":"cuddle"},"go_on",{"care":"play"},"go_on",{"care":"cuddle"},"go_on",{"care":"feed"},"go_on",{"care":"tuck_in"},"go_on",{"care":"play"},"go_on",{"pretend":{"situation":{"signal":"crying","is_rumbling":true,"is_dark":false,"is_stormy":true,"has_cat":true},"care":"play"}},"go_on",{"pretend":{"situation":{"signal":"crying","is_rumbling":true,"is_dark":true,"is_stormy":false,"has_cat":true},"care":"cuddle"}},"go_on","sleep",
{"care":"nothing"},"go_on",{"care":"play"},"go_on",{"care":"cuddle"},"go_on",{"care":"play"},"go_on",{"care":"tuck_in"},"go_on",{"care":"tuck_in"},"go_on",{"pretend":{"situation":{"signal":"crying","is_rumbling":true,"is_dark":true,"is_stormy":false,"has_cat":false},"care":"nothing"}},"go_on","sleep",
{"care":"play"},"go_on",{"care":"cuddle"},"go_on",{"care":"feed"},"go_on",{"care":"nothing"},"go_on",{"care":"tuck_in"},"go_on",{"care":"cuddle"},"go_on","sleep",
{"care":"feed"},"go_on",{"care":"play"},"go_on",{"care":"nothing"},"go_on",{"care":"play"},"go_on",{"care":"play"},"go_on",{"care":"cuddle"},"go_on","sleep",
{"care":"play"},"go_on",{"care":"cuddle"},"go_on",{"care":"nothing"},"go_on",{"care":"play"},"go_on",{"care":"feed"},"go_on",{"care":"tuck_in"},"go_on","sleep",
{"care":"nothing"},"go_on",{"care":"feed"},"go_on",{"care":"tuck_in"},"go_on",{"care":"play"},"go_on",{"care":"cuddle"},"go_on",{"care":"cuddle"},"go_on","sleep",
{"care":"nothing"},"go_on",{"care":"feed"},"go_on",{"care":"play"},"go_on",{"care":"feed"},"go_on",{"care":"cuddle"},"go_on",{"care":"tuck_in"},"go_on","sleep",
{"care":"nothing"},"go_on",{"care":"nothing"},"go_on",{"care":"cuddle"},"go_on",{"care":"play"},"go_on",{"care":"tuck_in"},"go_on",{"care":"cuddle"},"go_on","sleep",
{"care":"tuck_in"},"go_on",{"care":"nothing"},"go_on",{"care":"cuddle"},"go_on",{"care":"play"},"go_on",{"care":"cuddle"},"go_on",{"care":"tuck_in"},"go_on","sleep",
{"care":"nothing"},"go_on",{"care":"feed"},"go_on",{"care":"cuddle"}
]}
