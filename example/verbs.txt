# A verb, and whether it means fill, discharge, transfer, valve, sounding or ignore.
ballasted, fill
ballasting, fill
filled, fill
deballasted, discharge
deballasting, discharge
discharged, discharge
pumped out, discharge
pumped, transfer
transferred, transfer
opened, valve
closed, valve
sounded, sounding
soundings, sounding
# Words that mark another liquid.
bunkered, ignore
fresh water, ignore
FW, ignore
pumped out bilges, ignore
