arise awake bear* beat* become befall beget+ begin+ behold bend* beset+ bet bid* bind* bite* bleed
blow* break* breed* bring build* burst buy* cast* catch* choose cling come* cost creep* cut* deal*
dig* draw* drink* drive* dwell* eat* fall feed* feel* fight* find* flee fling fly* forbid+ forget+
forgive forsake freeze* get give* grind* grow* hang* hear* hide hit* hold* hurt inlay input+ inset+
keep* kneel know lade lay lead* leave lend* let lose* make* mean meet mishear mislay mislead misread
mistake offset+ outbid+ outgrow outrun+ partake pay* put read* rebuild recast redraw remake rend
repay reread rerun+ resell resend reset+ retake retell rewind rewrite rid ride* rise* rive run* say
see seek* sell* send* set* shake* shed shoe shoot* shrink shut sing* sink* sit* slay* sleep* slide*
sling slit smite speak* speed* spend* spin* spit split spread* spring stand steal* stick* sting*
stink* stride strike* string swear sweep* swim* swing take* teach* tear tell* think* throw* thrust
tread unbend unbind understand unmake unwind uphold
upset+ waylay wear* weep win* wind* wring* write*
