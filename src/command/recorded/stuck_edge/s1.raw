    hZndB|L~vR^HnPlNt@^lv\RpXVL@    x@\ZNdhVhlJPthhHFldPD`rRLHZ^    dnFXldv@LDJzlN^pbB@HVBPPHFZj    Vb`~HX|xnbJdfXBjFrtbb|JDRt^`    LfXt`H^\FxFzhFx`pzn~^^pXHhl^    |JtRXdPZpl`vpZHFzvtP@Dz~hfTz    hNrBj~z|^fdlzpHFBztl~LH\xvHv    TlXnxBBP~HDRn^@JhhjdV~@RfxRl    |b@rzj^r|^tF`@Dh`xVVNtf|nP`R    R@p^^LdFnfLTP\h^zztlvjp\Phz@    \nDbDBZnTN@dzVfDF~fJ@fPpT~PB    nHXthnRDdF^@XrtbRdnd~nLtFHLj    Txnxjx^BXDNfldBlFHlF`P\pfzRH    zvJXjVzjzfdhNBTpTT^rTrtTX\n^    PvJdrxF|^D\T~nZ~V`rrfZ~XXvBF    @frrBpnZL@vBZ|f`ntR`zHLVpDzT    ~HjLdzH`~fBZ@BZ^h\jJFb^jTjL\    z^zFNdhlvDtlj@jn@P@V\RLzffBL    `ZjTj@\LZvx~F\rtNLRprxvrRBL^    @tXNtTdD@dB|~z@XXfpfpdxNZt~|    R~fzF^rvjh@zZhvjf^NnJpxf`xNN    PPFxBvvnDfJPt|Z@X`PDj~VdJBt|    B\~ZpDrb^tpltb^h`RVTTvBpjljv    tFTT^Lfx^DtH@XBDd|bjVZ`~`DlB    xFFdlvJTl|\nnrZhxJDPHhh\PzpF    @zNTJ^fNvRRXbxnrfdXf\JfH\Fzj    nlXb|ZNJPb\n|fdLRvf^Z^Xjjp`r    JnPXDNxVNVBntjPjNntPfZF^H@Fn    |\^DltRjvDtB|RdXHPRbdtjPFt`F    FDHvV`J~J\ZLnnXlpNbx@RPxlPJv    ^vdvXT^BvfNZF`r\zVBJtFZ^|Nfn    \V^N~vbTxV`RzjHjL`B|BPT\dF\T    RXF\fR|LRZpbF`rp~ZhZ`P^ljbNP    FHfNVbt@ZZJJN\jzrxL\nll`fb|\    NPt|BLp^J\`fXBP\@jrLzvjVf`jf    bxV|`HDXPxnDNBbvzDPpxdVj`VPr    @HvDP@r|@fJbH`hzpZvhhjRvvPR\    @TjtH\TLZzjHjZrz^NLt~NbH@vtn    hTP`^JJzRbLNvRHpZ@ntVtFNv^Dt    @ZPTrplT@\ZBDXBzb|F|~dLd\bnf    Xp@NJBPh\xz~\TD|TxVXJFXNtH^j    \hPZVHhfJNR~tnT\JFbtdZBNNlTL    DRFVZRtzfNrbrpDvFhFvf~~JV@b~    HXhj\XthplnLbbhDDDFdDTpzRJ@^    nvTVhphtFdP|xdDL\llBz@rjrlNH    tDRBBPbD@dhvLptNTNl\zhlTbRTx    tdhrn~RP~PPRz|Xr`jbZRD~VZVHV    |jTFBTn^jfL^Thnn~@DDttLfHTxb    brzD@L~rrFHDPVRLFNJ\zrRjxPr\    ~Xpf@f`^Fj^x^x^jxPJ^dvFbbH`Z    ffVv``~XpX`rXJP`@N@NRrbPf^PH    t\DRRDjLTBTzZjhTvVHTL@DHj~zD    Rxpl^ntPbH\lnL~nJfLJhvTPZdLb    bf^l~|R~tN`FTxJR^~DnFvnhdtPt    FHTdf`@px\^rpjX`ZlzTRZnx`\X@    \HnFRJRbJN@hH`\\RvR@r\TzRZ\l    P@lZLVT`pHfJJTfTJR~NpdP@tXH^    vdVRzz`\PVzfN@nZNFRdZ~~V^V\d    ZZfDjrvZJRpDlTfR|TbTLv\bpV\~    `D|ZhlBrxdJXNt~R^BdX\jntHPXf    lRrNxZPznXrH@|ppnvvJTT^lj\Tt    ~@ZLhT^z|XHDpVB~|LzvxzbZ``D^    BZTB~BJdvVp\TDTH\PxT|rVprXDB    ~^bFZVxdHbrTHbVv`hz|pd`|\NZN    x~~hjrVhnVRJ~Bv^Z\RJx@Ndjr@h    n@lFjZJ`XpPZfXDH|bPTfXb`xD`\    H|PNVDzhDrZXXV\fN@tdPJnhZtnj    xNpDHJLDFDH`^Dj\n\XLnF|nBpbx    BBPVTJbDTRRJpBRV^HlTNXzFRJj^    rbNXVDHDxnhRxt@`ttHDzVBZJF^F    VvXnpXd^JxZPVZHTFXBVdzpxb~@F    LPT@hJRnRXxZJBbxnv^Ddf~r@nD`    FbDLFDRV\VFVjr~JjHZjpJ^Bx|Fj    pbJ`\xljXd~hhDhhXxjbRD~hhD`J    lxTrtvptVtprvZtLj`NhHtLBdrnF    R~xblTNJlBDH^`zrhbXhPZl\RdVl    vxv|~Xb^NDHZPvpTjh@VlTV|z@hp    t~T|lPDPDzvXj`ZPDV^RDvh|P|@V    ztr~zJDDj|LXrPTLVdTJFDrnLZhb    ^dbvD^@tVZ|ZlhT~HZVjJ^|^th`h    H`TtlhNNRBjn~h|fzlTtPBfbLxt|    HXLXP@bJH|RH\pDJfrhnJL`@FzrF    ZBv|lTR\PzHBLRjxTbPRBTVJDflD    ^fpZ\`zjPnvfR\vBvPRrVvRF@vN^    ^@l\TndDTlH@FX^ZFhrhNlFvDbtJ    HvVTtHptZvljBHZz^rTffrJdD\~H    Tt`FDTBHVfdzr@~tNDPjhh`ZTLxN    VBrJp^rxb\TrxFdNp|RNTLTT^VXp    ZbfbtN@JLlD\p~lt^Pf`nJpbZ|tr    JR`PVRffZjX\\z`DzZrLtRphBPbf    ftzxVJz^`Jvd~p|bzRnbHHvLl|`z    zD`XFTXXbrDbnzLxvXRF`bD^pxzZ    rnXNj`vvnn`~DJflvdBfNNLtPvj@    z^r@N`zrxPPnrB\|Px~DdL@JjT`J    nbJTbN@VPjzvz`XFHzrd|hllfVTL    blvJXp^~BdphBPltn`v@zJBpfNxr    dNF^R@@ztrFBX|zjz`bzL^RhJrBT    Dtlrf^FHHDfx^hh`N@xzlLjPF@Zz    @fhhNjfHLjVjPXbR|lhHlHVXnBBd    \DBNH@RB\fD|lHFf@Jp\PbtTjLB^    j`XLB\x^rTZzbxT~h`|HNBRRz``h    Nj^vPhj|TR^txfJDhTvjTxDbVbt\    HlR^lzDfFD\N@T`|Vlp~lP\zRBHP    lTrFbJzB^lPpTFj|P~TLbL@T^pnX    z~dfHPhzd\@bXLlFbXZDzxFv\~vx    |^L\pbDNvZZBjF`NLbHHnHRnvPPz    `l|RPpnvxN`|Zv@rtVnzfjDJ~F~|    `n\`zXlHzHhLffV|rpR`PLz|Dvp^    bvtrhNzFzZFfN~BpddtjhfPXBbFL    dThtzXHz\pRlNrVnpflDVT\jlZpz    vhDvZRH|z~`DbtprvfVVpXBV^dXv    fhlFF~PdptdPl@F^DvT@^zrTX\|Z    xRXlZtFJNBtJTR~dXxVbxdNPHNPr    xrfjlX~LftZ|H@dnRPNn@||t`nr`    zflbVlZTNlvrp`LZFd@HPP\hlZPp    hBFvrvdj|pFjfXRXN`~Z^r`Pp|fP    ftXbDh`VxtRNNj@pPPLfDfHR~@`d    ^BXT@tD|JDdPhrR^VXLJDjBzxjXl    LhPPB|`jR`@vZV~tL`brhvNd@X^n    h|JXvzD@TV`z~hFJDhpHVFJL^BdD    TjLfvNVlbBbLdVFXVxhb\Zvx~rRn    dBrnffL|dxlrV|JDVhZr`nV\dz\P    Hx~^`vdHrvjjv@ppz`l~ZBTvDDbv    JhvDz`PXHh`nFpxXF~zxz^Dzrz^P    JjP`BRj\JlDpdxXvhlnfDbNb`VbN    ^V`f~LDjVfNZR~\NFTzN`NnL|TFn    `bJDBJlnBNNjrpNv\^jNHjd^nxj^    jTbVVXDJTt~L\fJNNP@T^tvFBrfn    j~PDjXl~Zhj^zXPxXXvXh~bDX~H|    PLRPFZvvRZfZtnLdFJ~JnvLZbjfv    nr@LfhF~ZzRVT~B|\RRBF~~bF~nv    DNLp`^tJX~rfzHn@RpXjj@tTD@|d    TlPbfLF^tNRPVLVndfpTlPxTzpJv    bVZvFlLrrnD\x^p^H|zB|X^~j^r@    FXj^fjpR\ZHz`@V~zTPttXPPNbr\    fvNB@bbvJlTn~RrB~hLJvtnvB~pH    tZ^xVFNRdNvpHbzdVhJnpR|h~vHp    `bnTVNjlDRJvhfj^\^frJzPdFjDF    zRLVtNDlpXlz`BFPf\@dN^XrjvnZ    xTJh\|blhpBRT`tJjrtbnTl~@`xx