AAjRF|AAv\BFAApB|PNt\nxVd~\nPRtt\Pv@P`\VRxndVhzp`rhvNT1;!=%;RrV|xHjtF|xRft`dLvJjP`p\Pbx|PTnDtvnhv@VVDLZdzhZR|xDxl|`bTFVLAAXH\HAAFPffAArrj\NZXr~lbrlRvH\jRbVP^jvJFptbzHt~Bh~XH^.$7%.#ZtZjRNLrzTDj`VJD@jPP@DtXlp^L@LhBzp~~TRbJVPHRB@vZXLDTJ\tZftHfAAXjFvAALnbjAAxxT|vdhzlNvlP@Rtb@DtH`\hLRPbbznF`DVTvdbb*:.<%3DNH\\PZxlnvtPRrvJZ~Db|B^Ht|\|Zt@p@hxdXdJf`vrxvb~h`XRrxfvx@TtAAdr`LAA|x@fAAbRp\zZJd|l|t~DjxpDLfBZlbBL~F@\LffjlDJLzh9/)31<^`rnPlPhtx|`ZDnTLnndxhhNZ^ZDBXhf\jTn\PFXDxF@Dz^\tn|N~@FXxzZrAAflHbAABZDDAAbXZDvnlBNdfBzV@l~Z~tnFb~DlBXbXPFDRpB\`Vj<16.0<HR~~BbzDTT@tDRdHhDpvPLNlhfd~zvHhh`B\ph`fvJvL~xlPBnpbrNbVLBLBAANZxrAAJJ\^AAr@NV^vrZ~Vr~xHrrdPZDrJ^XJNb^JXTrvRlP\NLj!52>;1b|Hfr@RFdnXpdR|zRTxt|rtrbdxDnn`lHlDFp\~f|lvPt~^~|jzfNFTl\r|BAAVfblAA@PVDAAx@N`pXLDjbhpNNXjxHN~H|HV^X\PxZnJZfDNpHD@.&4;4<jt\pNNVLrZ^HfpHP\tRF|nLlvDRR`VDFBZvDldZP|tffj\djTtvVfDDNr|FdAARbBhAAT\HBAAL^PZbZtHzjjpzLJ^VzP@J|\R~jF~`t^NJppXHpJx;29:< htJfFtzvTlR|HLlXTLDjN|\V||fthNTjRHFzJLHJpjbLX~RLxlnRLXnrlpD|AAz|F~AAxXTjAA`trzBrLz``NxVrTlR`^dfjFdvJxzLttXVF@FdFvv(.2+7:^LhBpZlnj`VxNZB`\V@rZXHZFPDPZttX~NplNfLbxnZTX|FF\l\vPpPLnRL^AA@Fd|AAp@tTAA@BPnbJd`nH^TBblD\pdhFbt|FDd|zzFvLxvjx@^H14.%59vZR`xHtFlPZvLdtBFlzV\f~dBhhPDL@vlRFD@^vPTH|hLB~b^DhNP~j~@J@rAAxrF~AA|HJ^AABHVp|RXr^FdBjXzfNjrTtNLr^J\ttbDxd|ntf`Hr=)(039BTfX\xDvPT@v`dVfVppL^JX\Z\F\LprTNP@JpnFxXlj^X~~xdnxtJhjT~RrPAAJdRlAARfn`AAdBDTN|l`d@Vh^tHBNhrzprfp\nXHdtxDtZlrl@BP)=.(),RRdBHblL^vtldHJTBTZd|br~hhp@Tb`vPpVbtprBDTFJ~T~zBFl\Fh`bTXt|AANFxLAArT\\AALnVx\hVTftfl~DpnDZRZd^zlnBbPbBbFpFt^v@xj>::=4%HJVX\`~Jjhx^f|l|`XjbrDFVTvNb~HbHJ@dZxJThlrJTXfLtxnjtRz^VNtVjAA\hzPAApRdVAAtb@dD`D`@fHTJHZ`@ztjL@vd^V^LP|x~fvLvFb|j71,,-+vbjVrflbBB@jRH|PlbLT^|jDppV@rRJlFbh@`\xD~~HfJJrlJRZ^RFJj@D|tAAt`NDAATzR^AALbTbVvRlnftLvNHp\BjPl|vRVvfLpP`jbP\vlxx`>2&&<'Hxx\hHZztLx\RzVT~`PLFlD|`b\HfhRdfXvXjlNF\HTd^^RFJbTBJtJhPLRXAAZL\LAAXtVtAATX\`zRhDPntBDptDVF|\\xDNj~Tx^^\pftxvNXNd)"$004nxXpVpDRr^zHhjpXZvbFjvzvxTxt|jh|ntrZdHrJr`BjHBH`xx|DjfHxDJprAANZZdAAJHT~AAh`^zhLj\fxNFDnrB|rDZt~~TpJRvzdbvBZv~P`lF'9)<+(tNlD^NFBhBBx\Djp|FFTfrxhj|HNvn^Z@PBv\H\^fzdNnLJPBr@TvfdB~TrzAA~fPJAArZRzAAzJhzvBDDPNLfF|Bdz`tZfZjhrxdJlx~vz@V\HhLf5"*>4%JjTnZXdLLDhfjRNJHVvXjnRT|RVBVnjvxvfNnJjdvl`lbJHrphlPzBTj~xrjAARXnFAAj~^rAAtZdnJRPPxjrtbdNFlBpljJFB@PHZbXVBZbv|TjBv<*&"7'BxNfjXV`f\HvtBT~J~tl|VFhxVvz@N^NVRXfXPfbn`PVzR|bjBPvt^h|F^TvAArlHTAARDf@AATB\lj~fJRLF^^LFNrNNFT@jBHjPTvffjNfNRn`^\5'%&+;nHHzp~ZVJzvD^zRRJFNFVLxTPtDHLpr~vzV\LfJX@vRzj`lRZ|tXNDLhFNLdAABR\PAAFDZJAAnpl^LZzN@JpTbrJtHtPr^jHZ|vpH^HV`zl|lXVB|#!:$?>NHvrxdRBLhvxDNN\jBXtDlRlXDx`fDBVRbXBrlHhLHN|rn~^frXX`Z^BvT`vAA@fl^AA~TXrAApXJxR~P|^@`^dZtXLrjhBfbX`f@`~z`@vl\ZdjLp#6#4'.TF|Bj^dn@Jl^TvlbzRzPlFxZxxp^vRxjTDh^ZzH^^ZH@LPVTdt^j^ZftHxRjAA~^N^AAXJh@AAN~NFhhB~\rvrthn|~dlT\pblLf|FD`lL`jpDHxFL)5"%+<bj|pLF`F|N^`NlhrLVLBRNvt`d\lvVJHpbFVNjbjVXl~`ZTtXV|~`xhB|bDvAAJPhtAAH^hFAA~tbfJFRvfx`JPPHFdXH~Nt\Pzrh`DdJJ\HTzplbZ<:90> XvnbPjvnHXX`b~R`JbbjVvd\Vl`xl~@xfpdlz|DrlHBlZjPJBlpvxHzfTRd^AAfntXAAJFJhAA|^jnrN@pTVf^VrhhB~Hpvdn`^xjTvxFJ~XX^ZbR|.=&$'*D@bFtHp|z|rbFBbFX@t^hbJTvLPZff^Lxzt^tlFz||rrNnhFN\jHfnxrLHd|AATJffAAl\HVAALN`r|TFjJXBbBF\\pbXJlDzpFRF`DN\@bTr@BBXr&08&.&hRRHNxZHz|^tRf~PlfVhvnnLpTPBrv\nDNn@VpXhrFXZ~l~H`RVxhHxRPNTjAAZx|DAAJhB^AAXjFHzjP~Lf^HbjJ~TTFvlj|dnV`bR~VdPv^Ft~|D:%7#+*@Hx^ptHTpVXLj@ldRFvP\P|DjPnfHvnvRbptRtjvxdpBrl\DRRHLX@fhlXZDAAft`lAAH~@dAA@BRptx^@|t|PVXLbvvP`lD~zh`~RRT\X\X|tFTpX9 !*9*^^bFDLjhlPXbpfZZXDRvZHLV``btFVZHNzfXbZVZtHNb@Z@hP\pXT^vhpzJnAAbzVFAANXrxAAd~tLHhhF@zrRfvDLzt^hHnndRX|`zvn@rDjl`~H^9+&7(-\L|LvZnVZptvRDzd\jDNvHTp|pNnFnNHHVxBVv|@HVhfvfJNT@flnJdTFbJlAAnzrLAA`HtDAA\X~NbrDbhNfvRd|nvH`~B\PRD^ZppDP~\TR`D~rX>! =;.bRxnT@hJTrdPzNV@d^@vTXTPxPZf@lXj~R\BJ@XRRfPT^HNbpznXhdbvNfhDAAXN|NAAZl@dAAFZLP^j|DvTJnxB~`TR@rZHJbHDNdH@h@LPXzPTvV4*0(>?JhB\lNN`f\@nh~V\npvBptZlv^hL`Fj^zTxpVZDPfRbD`Bp^@Z`dVJ`npJtjAAFltRAAlDDFAA|PzZH\j\hpLP~`NNXz@TdBbJ|L~TxN^^dRFFrzpn-65.!?XpbpxdzdBnNHhHVxr^dR@nZvzF@jdNRR^xDRVBtZFXtPZ@xjzDB@pJ`lJPN@AAHLdBAAfPrfAAjTLbNz|^bRrTpv@vbL\JJFXLhhr`xLbrZVZXDFDT5+)9%(t|DVRbbHHDVtf@T@v\bfpFnjn@hjFDplL~hvNtZ`RHJnzJBJvtTl~j|^x~pLAAnL\BAA|fDhAAbh@^dxFv~vN~vJJj\LB@R^brdf`p~pVPrZ\nd`bT236?2<RzfbzRRZp|~|L|Ht|JtD^ZJlZfDzX|ZZPdzHZr\JN`F~|Zl@^@V^X`z~XF|^AAPZLBAARx@lAAHp~rD\NljxjVDpR``j\~DlHnPXLjHVf~H^^TLhj|2?/::.|vHZNtrBlTbJJDDtZL\pZZbLDVBLNJVF^bL|vNXvD|hFVlnlZzB`vdlTzN`~AA@dZfAALHBBAA`P~FfxRB~^rf@nvTLbpHLTL|DzRNLfTrv|J|rJFV!63*=/^H~|xrB`|ZNlHXlP^vPl\hz@xZbnxZZXn|jnXpp~fXXjrx~~HNdHbdHlFLv`AADLRVAAThbJAAFbtNXN~r|RTXR\\Jttz`tBRpNZTfJv|D~~P^BRLF'$*'8=|rZNDtx^d@rZRZbxrdNtNN\`JLBrR|^ljdX@r`LHBPHp@blFRlDVh@NjRpXxAAj^T|AABthrAARn\JV`rdrVhHlHpnvpX|tjJPRHBXJTRzFXr|XXtX>:/+'!fvVNV\th\zrzt@VpVlTTXNN`\V\fDxjjHpv|NHnL\n\b`fNvVp@H@Fj``J@RAAlhvFAAZD`HAAP~BFJPRdrl^jBNB^j~D`DlNtx|@T|jDD@|jDTJpH9=1<'=JXThrDxPrtLbdP\fXRtfdXZBNnPTB^fJnt^~hBlnxztHtjfhvtTJlh\DPJx`AADVbfAAfjHpAAH@@Vt@bvzLzLlrlLB|zd`rjrNxrhlnBrPdJLft|r+.$8-,P~@\~@TBtF\jXh`ZbrfFpJJTxdRVfRvTVx^BPx^pXb`rBrDRXJxZ@d@fpRZ@AAj^RzAArnhrAALtJ|RJ@~TbPj@HvrZxvbHRJ~lNBpBvtRzbrPD@T|#(9675zJTJpf|Rp\ZlVztLrRJ^BLrJVlZHZv^B`bdFz|jNhZ@D|BTH@bNJTHDtTJVBAAPF~jAA`RNBAATNZFPdvRtHRhDX\bxvtf`DFFbLlj@jzVlJJ^TzTT+5%92:^z~jLzr\bzD\JNVndxRlV^nFplT@JNpz|df\t~@RjFtXvNLDZDBHTpdN`x|ZAAN@FJAAPRhdAATnjn\Bjx~`d`fHvpN~LhxjZt~rJbFBdLhRNHDNxH-.&$%"rfBrXrj^dPL\Z`VpP@@DDBvhFh`hbd`NhV~zt\pTvxrFj|t~zjZdxXbl^f|DAAtpPHAAhdz@AAt@V@vz\NJpFTVXjJtrHP~njt|fJ`PzrXNpxZDxfv4!6:!*f^HxHXpdP@\|JNDNR`vrXfl\B~XJHdLBH@Tb@FFBRvJbb^RrdBnjv~nb|nf^